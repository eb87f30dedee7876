// Every offer that hasn't been answered, whichever week it's in.
import ../../src/account
import ../../src/daybook
import ./entry { WrittenEntry }
import ./layout { Shell }

view PencilScreen() at "/pencil" in Shell {
  live me = await Server.account.me()
  live waiting = await Server.daybook.in_pencil()

  <title>"In pencil"</title>
  <main class="flow sheet">
    <hgroup>
      <h1>"In pencil"</h1>
      <p>
        if @me.is_office {
          "Offers that nobody has answered"
        } else {
          "Offers that are waiting for your answer"
        }
      </p>
    </hgroup>
    <div class="ruled">
      for entry in @waiting { <WrittenEntry entry={entry}/> }
      if @waiting.is_empty() { <p class="blank">"Nothing is waiting for an answer."</p> }
    </div>
  </main>
}
