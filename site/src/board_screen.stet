// The first screen: what's on offer, grouped by the day on which it could be picked up.
import icons { Icon }
import ../../share/direction { isolated }
import ../../share/item_details { Category }
import ../../share/searching { Search, max_search_chars }
import ../../src/account
import ../../src/agenda
import ../../src/board { Filter }
import ../../src/spots { Spot }
import ../../src/town
import ./board_days { BoardDays }
import ./layout { MemberLayout }
import ./parts { Empty, Isolated }

const page_size = 48

view BoardScreen(
  edit search: Search = "",
  edit category: Category? = none,
  edit spot: Text? = none,
  edit free: Bool = false,
  edit limit: Size = page_size,
) at "/" in MemberLayout {
  live found = await Server.board.list(
    Filter { search: @search, category: @category, spot_id: @spot, only_free: @free },
    @limit,
  )
  live all_spots = await Server.spots.list()
  live settings = await Server.town.settings()
  live me = await Server.account.me()
  live mine = await Server.agenda.mine()
  live asked_for =
    @mine.entries.filter(entry => entry.standing is :awaiting_seller).map(entry => entry.item_id)
  live is_filtered = @search != "" or @category is not none or @spot is not none or @free

  <header>
    <hgroup>
      <h1>"On your way"</h1>
      <p>
        <Isolated text={@settings.name}/>
        " · {@found.total.with_noun("item", "items")}, soonest first"
      </p>
    </hgroup>
    <a class="button primary" href="/selling/new"><Icon name={icons.plus}/>"Sell something"</a>
  </header>
  if not @me.has_week {
    <FirstStep all_spots={@all_spots} is_organizer={@me.is_organizer}/>
  }
  if @me.is_organizer and @me.is_alone {
    <div class="first-step">
      <Icon name={icons.user_plus}/>
      <p>"You're the only one on this board."</p>
      <a class="button" href="/people">"Invite people"</a>
    </div>
  }
  <div class="filters" role="search">
    <input
      type="search"
      aria-label="Search"
      placeholder="Search the board"
      maxlength={max_search_chars}
      value={edit @search}
    />
    <select aria-label="Category" value={edit @category}>
      <option value="">"Any kind"</option>
      for choice in Category.all { <option value={choice.name}>{choice.label}</option> }
    </select>
    <select aria-label="Spot" value={edit @spot}>
      <option value="">"Any spot"</option>
      for choice in @all_spots if choice.is_open {
        <option value={choice.id}>{isolated(choice.details.name)}</option>
      }
    </select>
    <label><input type="checkbox" aria-label="Only free items" checked={edit @free}/> "Free"</label>
  </div>
  if @found.total > 0 {
    <BoardDays
      entries={@found.entries}
      asked_for={@asked_for}
      now={@found.now}
      all_spots={@all_spots}
    />
  } else if @is_filtered {
    <Empty icon={icons.search} title="Nothing matches"><a href="/">"Show everything"</a></Empty>
  } else {
    <Empty icon={icons.package_open} title="Nothing on offer yet">
      <p>"Your neighbors' items will appear here. Your own are under My items."</p>
    </Empty>
  }
  if @found.total > @found.entries.size {
    <button on.click={@limit = @found.entries.size + page_size}>"Show more"</button>
  }
}

// Nothing can be ranked until there are spots, and the viewer has times at them.
view FirstStep(all_spots: [Spot], is_organizer: Bool) {
  <div class="first-step">
    <Icon name={icons.route}/>
    if not all_spots.is_empty() {
      <p>"Say where you usually are, and the board will show what you can pick up on the way."</p>
      <a class="button" href="/week">"Fill in my week"</a>
    } else if is_organizer {
      <p>
        "To set up the board, choose its time zone and list a few places where people can meet."
      </p>
      <a class="button" href="/settings">"Choose settings"</a>
      <a class="button" href="/spots">"List spots"</a>
    } else {
      <p>"An organizer has yet to list the meeting spots. You can post items in the meantime."</p>
    }
  </div>
}
