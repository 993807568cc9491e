// The frame around the screens that need an account.
import avatar { Avatar }
import icons { Icon }
import router
import widgets/dialog
import widgets/toasts
import ../../src/account
import ../../src/desk
import ./clock
import ./layout { Layout }

pub view Shell(children: view()) in Layout {
  live name = await Server.account.my_name()
  live overview = await Server.desk.overview()
  live overdue =
    @overview.correspondents.count(it => it.latest is some(latest) and latest.deadline <= clock.now)
  live waiting = @overdue + @overview.invitations.size

  task live { await Server.follow_changes() }
  task tick { await clock.keep_ticking() }
  task set_clock { await clock.keep_set() }

  <div class="shell side">
    <header>
      <a class="brand" href="/"><Icon name={icons.radio_tower}/>"Missed Check-In"</a>
      <nav>
        <NavLink href="/"><Icon name={icons.map_pin_check}/>"Check-in"</NavLink>
        <NavLink href="/notes"><Icon name={icons.file_lock}/>"Notes"</NavLink>
        <NavLink href="/editors"><Icon name={icons.users}/>"Editors"</NavLink>
        <NavLink href="/preview"><Icon name={icons.eye}/>"Preview"</NavLink>
        <NavLink href="/history"><Icon name={icons.history}/>"History"</NavLink>
        <NavLink href="/desk">
          <Icon name={icons.newspaper}/>"Desk"
          if @waiting > 0 {
            <span class="tally" class.urgent={@overdue > 0} title="Waiting for you">
              "{@waiting}"
            </span>
          }
        </NavLink>
      </nav>
      <div class="row">
        <a class="account" href="/account" aria-label="Your account">
          <Avatar name={@name}/><span class="wide-only">{@name}</span>
        </a>
        <button
          class="ghost icon end"
          aria-label="Sign out"
          title="Sign out"
          on.click={Server.sign_out("/")}
        >
          <Icon name={icons.log_out}/>
        </button>
      </div>
    </header>
    <main class="flow">children()</main>
  </div>
  <dialog.ConfirmDialog/>
  <toasts.ToastList/>
}

view NavLink(href: Href, children: view()) {
  live section: Text = router.segments().first() else ""

  <a href={href} aria-current={if "{href}" == "/{@section}" { "page" }}>
    children()
  </a>
}
