// A user's own account.
import editing { Draft }
import widgets/toasts
import ../../src/account
import ./layout { MemberLayout }
import ./parts { Field }

view AccountScreen() at "/account" in MemberLayout {
  live me = await Server.account.me()

  <title>"Your account"</title>
  <h1>"Your account"</h1>
  <NameForm name={@me.name}/>
  <PasswordForm/>
}

view NameForm(name: account.UserName) {
  var draft = Draft.of(name)

  <form
    class="card short-form"
    edits={edit @draft}
    key={1}
    on.submit={
      await Server.account.rename(form)
      toasts.show("Name saved", kind: :success)
    }
  >
    <Field
      label="The name that neighbors see"
      value={edit @draft}
      dir="auto"
      required
      autocomplete="name"
    />
    <button class="primary">"Save name"</button>
  </form>
}

view PasswordForm() {
  var is_changed = false

  <form
    class="card short-form"
    on.submit={
      @is_changed = false
      await Server.account.change_password(form)
      form.reset()
      @is_changed = true
    }
  >
    <Field
      label="Current password"
      name="old_password"
      type="password"
      required
      autocomplete="current-password"
    />
    <Field
      label="New password"
      name="new_password"
      type="password"
      required
      autocomplete="new-password"
    />
    <button class="primary">"Change password"</button>
    <p role="status">
      if @is_changed { "Your password has been changed." }
    </p>
  </form>
}
