// The first screen.
import ../../src/account
import ./layout { Shell }

view DaybookScreen() at "/" in Shell {
  live me = await Server.account.me()

  <main class="flow"><h1>{@me.school_name else "The book hasn't been opened yet"}</h1></main>
}
