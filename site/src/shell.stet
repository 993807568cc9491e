// The frame around the screens that need an account.
import avatar { Avatar }
import icons { Icon }
import router
import widgets/dialog
import widgets/toasts
import ../../src/account
import ./clock
import ./layout { Layout }

pub view Shell(children: view()) in Layout {
  live name = await Server.account.my_name()

  task live { await Server.follow_changes() }
  task tick { await clock.keep_ticking() }
  task set_clock { await clock.keep_set() }

  <div class="shell side">
    <header>
      <a class="brand" href="/"><Icon name={icons.radio_tower}/>"Missed Check-In"</a>
      <nav>
        <NavLink section=""><Icon name={icons.map_pin_check}/>"Check-in"</NavLink>
        <NavLink section="notes"><Icon name={icons.file_lock}/>"Notes"</NavLink>
        <NavLink section="editors"><Icon name={icons.users}/>"Editors"</NavLink>
        <NavLink section="preview"><Icon name={icons.eye}/>"Preview"</NavLink>
        <NavLink section="history"><Icon name={icons.history}/>"History"</NavLink>
        <NavLink section="desk"><Icon name={icons.newspaper}/>"Desk"</NavLink>
      </nav>
      <div class="row">
        <a class="account" href="/account" aria-label="Your account">
          <Avatar name={@name}/><span class="wide-only">{@name}</span>
        </a>
        <button
          class="ghost icon end"
          aria-label="Sign out"
          title="Sign out"
          on.click={Server.sign_out("/")}
        >
          <Icon name={icons.log_out}/>
        </button>
      </div>
    </header>
    <main class="flow">children()</main>
  </div>
  <dialog.ConfirmDialog/>
  <toasts.ToastList/>
}

view NavLink(section: Str, children: view()) {
  live is_current = (router.segments().first() else "") == section

  <a href="/{section}" aria-current={if @is_current { "page" }}>
    children()
  </a>
}
