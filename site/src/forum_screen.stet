// The first screen.
import ../../src/home
import ./layout { Shell }

view ForumScreen() at "/" in Shell {
  live me = await Server.home.me()

  <h1>"Forum"</h1>
  <p>
    if @me.is_regular { "You're a regular." } else { "You're a newcomer." }
  </p>
}
