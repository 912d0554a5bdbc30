// One item, with what its seller or a buyer can do about it.
import calls
import icons { Icon }
import router
import widgets/dialog
import widgets/relative_time { RelativeTime }
import ../../share/direction { isolated }
import ../../src/account
import ../../src/agenda
import ../../src/board
import ../../src/items { Item }
import ../../src/spots
import ./handover_list { HandoverList }
import ./item_card { AvailabilityBadge, as_agreed }
import ./item_photo { ItemPhoto }
import ./layout { MemberLayout }
import ./parts { Isolated }
import ./proposal_section { ProposalSection }
import ./suggestion_dialog { SuggestionDialog }
import ./wording { price_text }

view ItemScreen(id: Text) at "/items/{id}" in MemberLayout {
  live item = await Server.items.one(id)
  live me = await Server.account.me()
  live overlaps = await Server.board.overlaps(id)
  live mine = await Server.agenda.mine()
  live all_spots = await Server.spots.list()
  live handovers = @mine.entries.filter(entry => entry.item_id == id)
  live proposed = @handovers.first_where(entry => entry.standing is :awaiting_seller)?.plan
  live agreed = as_agreed(@item, @handovers)
  live shown = @agreed else @item
  var suggesting: Text? = none

  <title>{isolated(@shown.details.title)}</title>
  <div class="item">
    <ItemPhoto item={@shown}/>
    <div class="about">
      <div class="stack">
        <Summary item={@shown}/>
        if @shown.details != @item.details { <EditedListing item={@item}/> }
        if @item.is_mine { <SellerButtons item={@item}/> }
        if @item.is_mine and not @me.has_week {
          <p class="alert warning">
            <span>
              "Nobody can propose a handover until you " <a href="/week">"fill in your week"</a> "."
            </span>
          </p>
        }
      </div>
      <HandoverList
        title={if @item.is_mine { "Proposals" } else { "Your handover" }}
        entries={@handovers}
        now={@mine.now}
        all_spots={@all_spots}
        on.suggest={@suggesting = value}
      />
      if not @item.is_mine {
        <ProposalSection
          item={@item}
          overlaps={@overlaps}
          proposed={@proposed}
          is_agreed={@agreed is not none}
          now={@mine.now}
          all_spots={@all_spots}
        />
      }
      if @me.is_organizer and not @item.is_mine { <TakeDownButton item={@item}/> }
    </div>
  </div>
  <SuggestionDialog handover_id={edit @suggesting} mine={@mine} all_spots={@all_spots}/>
}

view Summary(item: Item) {
  <hgroup>
    <h1><Isolated text={item.details.title}/></h1>
    <p>
      "From "
      if item.is_mine { "you" } else { <Isolated text={item.seller}/> }
      " · {item.details.category.label} · posted "
      <RelativeTime at={item.posted_at} is_past={true}/>
    </p>
  </hgroup>
  <div class="row">
    <strong class="asking">{price_text(item.details.price, item.currency)}</strong>
    <AvailabilityBadge availability={item.availability}/>
  </div>
  if not item.details.description.is_blank() {
    <p class="description">{item.details.description}</p>
  }
}

view EditedListing(item: Item) {
  details = item.details

  <aside class="edited" aria-label="Edited listing">
    <strong>"Edited since: not what you agreed"</strong>
    <p>
      <Isolated text={details.title}/>
      " · "
      <b>{price_text(details.price, item.currency)}</b>
      " · {details.category.label}"
    </p>
    if not details.description.is_blank() { <p class="description">{details.description}</p> }
  </aside>
}

view SellerButtons(item: Item) {
  if item.availability is :taken_down {
    <p class="alert danger">"An organizer has taken this item down, so only you can see it."</p>
  } else if item.availability is :on_offer | :withdrawn {
    <div class="row">
      <a class="button" href="/selling/{item.id}/edit"><Icon name={icons.pencil}/>"Edit"</a>
      if item.availability is :on_offer {
        <button on.click={await Server.items.withdraw(item.id)}>"Withdraw"</button>
      } else {
        <button on.click={await Server.items.put_back(item.id)}>"Put back on the board"</button>
      }
    </div>
  }
}

view TakeDownButton(item: Item) {
  live decision = calls.deciding_on(item.details)

  action take_down() {
    skip if running

    detail = "It will leave the board, and {isolated(item.seller)} can't put it back."
    if await dialog.confirm(
      "Take this item down?",
      detail: detail,
      accept: "Take it down",
      is_destructive: true,
    ) {
      await Server.items.take_down(item.id, @decision.seen)
      router.push("/")
    }
  }

  <div>
    <button class="ghost small" on.click={take_down()}>
      <Icon name={icons.shield_x}/>"Take down as organizer"
    </button>
  </div>
}
