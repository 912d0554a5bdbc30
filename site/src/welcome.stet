// What a visitor sees: the idea, and the form to sign in or join.
import icons { Icon }
import ../../src/town
import ./parts { Isolated }
import ./sign_in { SignInForm }

pub view Welcome() {
  live welcome = Server.town.welcome()

  <main class="welcome">
    <hgroup>
      <p class="town"><Icon name={icons.footprints}/><Isolated text={@welcome?.name else ""}/></p>
      <h1>"Already Passing By"</h1>
      <p>"Cheap things from your neighbors, handed over where you'll both be anyway."</p>
    </hgroup>
    <div class="entry"><SignInForm/></div>
    <ol>
      <Step icon={icons.calendar_days} title="Say where you usually are" class="tone-1">
        "The school gate at half past eight, the library on Saturdays. Others only see where you overlap."
      </Step>
      <Step icon={icons.tag} title="See what's on your way" class="tone-2">
        "The board starts with whatever you could pick up soonest."
      </Step>
      <Step icon={icons.handshake} title="Agree on ten minutes" class="tone-3">
        "You propose a moment and the seller confirms. Nobody makes a special trip."
      </Step>
    </ol>
  </main>
}

view Step(icon: icons.Drawing, title: Str, children: view(), ...li) {
  <li ...>
    <span class="spot-mark"><Icon name={icon}/></span>
    <div><strong>{title}</strong><p class="muted">children()</p></div>
  </li>
}
