// A member's own items, and the forms that post and edit one.
import editing { Draft }
import icons { Icon }
import router
import ../../share/item_details { Category, ItemDetails }
import ../../src/agenda
import ../../src/items
import ../../src/town
import ./item_card { AvailabilityBadge, ItemCard, as_agreed }
import ./layout { MemberLayout }
import ./parts { Empty, Field }

view SellingScreen() at "/selling" in MemberLayout {
  live my_items = await Server.items.mine()
  live handovers = await Server.agenda.mine()
  live to_answer = @handovers.entries.filter(entry => entry.standing is :to_answer)

  <title>"My items"</title>
  <header>
    <h1>"My items"</h1>
    <a class="button primary" href="/selling/new"><Icon name={icons.plus}/>"Sell something"</a>
  </header>
  if @my_items.is_empty() {
    <Empty icon={icons.tag} title="You aren't selling anything">
      <p>"Outgrown boots, a finished book, spare seedlings: anything that fits in a bag."</p>
    </Empty>
  }
  <ul class="cards">
    for item in @my_items {
      proposals = @to_answer.count(entry => entry.item_id == item.id)
      <ItemCard item={as_agreed(item, @handovers.entries) else item}>
        if proposals > 0 {
          <span class="badge warning">{proposals.with_noun("proposal", "proposals")}</span>
        } else {
          <AvailabilityBadge availability={item.availability}/>
        }
      </ItemCard>
    }
  </ul>
}

view NewItemScreen() at "/selling/new" in MemberLayout {
  live settings = await Server.town.settings()
  var draft = Draft<ItemDetails>.blank()

  <title>"Sell something"</title>
  <h1>"Sell something"</h1>
  <form
    class="card short-form"
    edits={edit @draft}
    key={1}
    on.submit={
      id = await Server.items.post(form)
      router.replace("/items/{id}")
    }
  >
    <ItemFields item={edit @draft} currency={@settings.currency}/>
    <p class="muted">"You can add a photo as soon as it's posted."</p>
    <footer>
      <button type="button" on.click={router.push("/selling")}>"Cancel"</button>
      <button class="primary">"Post it"</button>
    </footer>
  </form>
}

view EditItemScreen(id: Text) at "/selling/{id}/edit" in MemberLayout {
  live item = await Server.items.one(id)
  var draft = Draft.of(@item.details)

  <title>"Edit an item"</title>
  <h1>"Edit an item"</h1>
  <form
    class="card short-form"
    edits={edit @draft}
    key={id}
    on.submit={
      await Server.items.update(id, form)
      router.push("/items/{id}")
    }
  >
    <ItemFields item={edit @draft} currency={@item.currency}/>
    <footer>
      <button type="button" on.click={router.push("/items/{id}")}>"Cancel"</button>
      <button class="primary">"Save"</button>
    </footer>
  </form>
}

view ItemFields(edit item: Draft<ItemDetails>, currency: Str) {
  <Field
    label="What is it?"
    value={edit @item.title}
    dir="auto"
    placeholder="Rain boots, size 28"
    required
  />
  <div class="pair">
    <Field
      label="Price in {currency}"
      value={edit @item.price}
      inputmode="decimal"
      placeholder="0 if it's free"
      required
    />
    <label>
      "Category"
      <select value={edit @item.category}>
        for category in Category.all { <option value={category.name}>{category.label}</option> }
      </select>
    </label>
  </div>
  <label>
    "Description"
    <textarea
      value={edit @item.description}
      rows="3"
      placeholder="Its size and condition, and anything that's missing"
    ></textarea>
  </label>
}
