// The bar and the frame around the screens that need an account.
import avatar { Avatar }
import icons { Icon }
import router
import widgets/menus
import ../../src/account
import ../../src/desk { Counts }
import ./layout { Layout }
import ./pieces { Cube }

pub view Shell(children: view()) in Layout {
  live name = await Server.account.my_name()
  live id = await Server.account.my_id()
  live is_staff = await Server.account.is_staff()
  live counts = await Server.desk.counts()

  // The opponent's entries and confirmations show up without a reload.
  task live { await Server.follow_changes() }

  <div class="shell">
    <header>
      <a class="brand" href="/"><Cube face={64} aria-hidden="true"/>"Backgammon Café"</a>
      <Sections counts={@counts}/>
      <menus.Menu aria-label="Your account" class="ghost">
        view label() {
          <Avatar name={@name}/>
          <span class="wide-only">{@name}</span>
        }
        <menus.MenuLink href="/players/{@id}">"Your record"</menus.MenuLink>
        <menus.MenuLink href="/account">"Name and password"</menus.MenuLink>
        if @is_staff { <menus.MenuLink href="/people">"People"</menus.MenuLink> }
        <menus.MenuItem on.click={Server.sign_out("/")}>"Sign out"</menus.MenuItem>
      </menus.Menu>
    </header>
    <main class="flow">children()</main>
  </div>
}

view Sections(counts: Counts) {
  live section = router.segments().first() else ""

  <nav>
    <a href="/" aria-current={if @section == "" { "page" }}>
      <Icon name={icons.coffee}/>
      <span>"Play" <Count number={counts.to_confirm} of="to confirm"/></span>
    </a>
    <a href="/matches" aria-current={if @section == "matches" { "page" }}>
      <Icon name={icons.book_open}/>"Matches"
    </a>
    <a href="/ranking" aria-current={if @section == "ranking" { "page" }}>
      <Icon name={icons.trophy}/>"Ranking"
    </a>
    <a href="/doubles" aria-current={if @section == "doubles" { "page" }}>
      <Icon name={icons.scale}/>"Doubles"
    </a>
    if counts.disputes is some(disputes) {
      <a href="/disputes" aria-current={if @section == "disputes" { "page" }}>
        <Icon name={icons.gavel}/>
        <span>"Disputes" <Count number={disputes} of="to settle"/></span>
      </a>
    }
  </nav>
}

view Count(number: Int, of: Str) {
  if number > 0 {
    <span class="count">"{number}" <span class="sr-only">" {of}"</span></span>
  }
}
