// The first screen, which is one week of the book.
import icons { Icon }
import router
import time
import ../../share/words
import ../../src/account
import ../../src/daybook { Day, Moved }
import ./entry { OwedStamp, WrittenEntry, address_of }
import ./layout { Shell }

view DaybookScreen(date: time.Date? = none, edit who: Text = "") at "/" in Shell {
  live me = await Server.account.me()
  live week = await Server.daybook.week(date, @who)

  <title>"Daybook"</title>
  <main class="flow sheet">
    <header>
      <hgroup>
        <h1>"Week of {words.month_and_day(@week.monday)}, {@week.monday.year}"</h1>
        <p>{@me.school_name else ""}</p>
      </hgroup>
      <div class="row tools">
        <WeekTurner monday={@week.monday} who={@who}/>
      </div>
    </header>
    <div class="days">
      for day in @week.days { <DayPage day={day} is_today={day.date == @week.today}/> }
    </div>
  </main>
}

view WeekTurner(monday: time.Date, who: Str) {
  <nav class="row" aria-label="Weeks">
    if monday.plus_days(-7) is some(earlier) {
      <a class="button icon" aria-label="Previous week" href="/?date={earlier}&who={who}"><Icon name={icons.chevron_left}/></a>
    }
    <a class="button" href="/?who={who}">"This week"</a>
    if monday.plus_days(7) is some(later) {
      <a class="button icon" aria-label="Next week" href="/?date={later}&who={who}"><Icon name={icons.chevron_right}/></a>
    }
  </nav>
}

view DayPage(day: Day, is_today: Bool) {
  <section class="day" class.today={is_today} aria-label={words.day(day.date)}>
    <header>
      <h2><span>"{words.weekday(day.date)} "</span><b>"{day.date.day}"</b></h2>
      if is_today { <small>"Today"</small> }
    </header>
    <div class="ruled">
      for entry in day.entries { <WrittenEntry entry={entry}/> }
      for moved in day.moved { <MovedEntry moved={moved}/> }
      if day.entries.is_empty() and day.moved.is_empty() { <p class="blank">"Nothing booked."</p> }
    </div>
  </section>
}

view MovedEntry(moved: Moved) {
  <div class="with-margin moved">
    <p class="writing">
      <del>"{moved.substitute}, {words.hours(moved.slot)}"</del>
      if moved.is_owed { <OwedStamp slot={moved.slot}/> }
    </p>
    <p class="margin"><a href={address_of(moved.id)}>"Moved to {words.day(moved.to)}"</a></p>
  </div>
}
