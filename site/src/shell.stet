// The frame around the screens that need an account.
import avatar { Avatar }
import drafts
import icons { Icon }
import router
import widgets/dialog
import widgets/toasts
import ../../src/account
import ../../src/judging
import ../../src/tales
import ./layout { Layout }

pub view Shell(children: view()) in Layout {
  live name = await Server.account.my_name()
  live is_moderator = await Server.account.is_moderator()
  live shelf = await Server.tales.shelf()
  live new_tales = @shelf.count(cover => cover.is_new)
  live section = router.segments().first() else ""

  // Shows what the other writers do, as they do it.
  task live { await Server.follow_changes() }

  <div class="shell">
    <header>
      <a class="brand" href="/"><Icon name={icons.spool}/>"Loose Ends Relay"</a>
      <nav>
        <a href="/" aria-current={if @section is "" | "stories" { "page" }}>
          <Icon name={icons.feather}/>"Stories"
        </a>
        <a href="/tales" aria-current={if @section == "tales" { "page" }}>
          <Icon name={icons.book_open}/>
          <span>
            "Your tales"
            if @new_tales > 0 { " " <span class="badge primary">"{@new_tales} new"</span> }
          </span>
        </a>
        if @is_moderator {
          <a href="/moderate" aria-current={if @section == "moderate" { "page" }}>
            <Icon name={icons.scissors}/><span>"Moderate" <ReportsWaiting/></span>
          </a>
          <a href="/people" aria-current={if @section == "people" { "page" }}>
            <Icon name={icons.users}/>"People"
          </a>
        }
      </nav>
      <div class="row">
        <a class="account-link" href="/account" aria-label="Your account">
          <Avatar name={@name}/><span class="wide-only">{@name}</span>
        </a>
        <button class="ghost small" on.click={Server.sign_out("/")}>"Sign out"</button>
      </div>
    </header>
    <main class="flow"><drafts.UnsavedDrafts/> children()</main>
  </div>
  <dialog.ConfirmDialog/>
  <toasts.ToastList/>
}

// This is a view of its own, since the query is refused for anyone but a moderator.
view ReportsWaiting() {
  live waiting = Server.judging.waiting()

  if @waiting is some(count) and count > 0 {
    " " <span class="badge primary">"{count} waiting"</span>
  }
}
