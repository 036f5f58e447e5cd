// The frame around every screen that needs an account.
import avatar { Avatar }
import icons { Icon }
import router
import widgets/dialog
import widgets/toasts
import ../../src/account
import ../../src/overview
import ./layout { Layout }

pub view Shell(children: view()) in Layout {
  live me = await Server.account.me()
  live waiting = await Server.overview.waiting()

  // Shows what other people have done meanwhile.
  task live { await Server.follow_changes() }

  <div class="shell side">
    <header>
      <a class="brand" href="/">
        <Icon name={icons.truck}/><span>"Dirt Wanted,"<br/>"Dirt Available"</span>
      </a>
      <nav>
        <a href="/" aria-current={current("")}><Icon name={icons.house}/>"Overview"</a>
        <a href="/board" aria-current={current("board")}><Icon name={icons.layers}/>"Board"</a>
        <a href="/matches" aria-current={current("matches")}>
          <Icon name={icons.arrow_left_right}/>"Matches"
        </a>
        <a href="/deals" aria-current={current("deals")}>
          <Icon name={icons.handshake}/>"Deals"<Count count={@waiting.offers}/>
        </a>
        <a href="/trucks" aria-current={current("trucks")}>
          <Icon name={icons.calendar_days}/>"Trucks"
        </a>
        if @me.is_consultant {
          <a href="/approvals" aria-current={current("approvals")}>
            <Icon name={icons.stamp}/>"Approvals"<Count count={@waiting.reviews}/>
          </a>
          <a href="/people" aria-current={current("people")}><Icon name={icons.users}/>"People"</a>
        }
      </nav>
      <div class="row account">
        <a href="/account" aria-label="Your account">
          <Avatar name={@me.name}/>
          <span class="wide-only">{@me.name} <small>{@me.role.name}</small></span>
        </a>
        <button class="ghost small" on.click={Server.sign_out("/")}>"Sign out"</button>
      </div>
    </header>
    <main class="flow">children()</main>
  </div>
  <dialog.ConfirmDialog/>
  <toasts.ToastList/>
}

view Count(count: Int) {
  if count > 0 { <span class="badge warning">"{count}"</span> }
}

fn current(section: Str) -> Literal? {
  if (router.segments().first() else "") == section { "page" } else { none }
}
