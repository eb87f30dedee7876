// The first screen, which is one week of the book.
import icons { Icon }
import router
import time
import widgets/menus
import ../../share/words
import ../../src/account
import ../../src/daybook { Day, Moved }
import ../../src/roster
import ./entry { OwedStamp, WrittenEntry, address_of }
import ./layout { Field, Shell }
import ./offer_dialog { OfferDialog }

view DaybookScreen(date: time.Date? = none, edit who: Text = "") at "/" in Shell {
  live me = await Server.account.me()
  live week = await Server.daybook.week(date, @who)
  live waiting = await Server.daybook.in_pencil()
  live to_answer = @waiting.count(entry => entry.may_answer)
  var offering_on: time.Date? = none
  live next_day = @week.days.first_where(day => day.date >= @week.today)?.date else @week.monday

  <title>"Daybook"</title>
  <main class="flow sheet">
    <header>
      <hgroup>
        <h1>"Week of {words.month_and_day(@week.monday)}, {@week.monday.year}"</h1>
        <p>{@me.school_name else ""}</p>
      </hgroup>
      <div class="row tools">
        if @me.is_office { <SubstituteFilter date={@week.today} who={edit @who}/> }
        <WeekTurner monday={@week.monday} who={@who}/>
        if @me.is_office {
          <button class="primary" on.click={@offering_on = @next_day}>
            <Icon name={icons.pencil}/>"Offer a booking"
          </button>
        }
      </div>
    </header>
    if @to_answer > 0 {
      <a class="slip" href="/pencil">
        "You have {@to_answer.with_noun("offer", "offers")} to answer"
        <Icon name={icons.arrow_right}/>
      </a>
    }
    <div class="days">
      for day in @week.days {
        <DayPage
          day={day}
          is_today={day.date == @week.today}
          may_offer={@me.is_office}
          on.offer={@offering_on = day.date}
        />
      }
    </div>
  </main>
  if @offering_on is some(chosen) {
    <OfferDialog key={chosen} date={chosen} today={@week.today} on.close={@offering_on = none}/>
  }
}

view SubstituteFilter(date: time.Date, edit who: Text) {
  live everyone = Server.roster.on_day(date)

  <select aria-label="Whose entries" value={edit @who}>
    <option value="">"Everyone"</option>
    for substitute in @everyone else [] { <option value={substitute.id}>{substitute.name}</option> }
  </select>
}

view WeekTurner(monday: time.Date, who: Str) {
  <nav class="row" aria-label="Weeks">
    <DateFinder who={who}/>
    if monday.plus_days(-7) is some(earlier) {
      <a class="button icon" aria-label="Previous week" href="/?date={earlier}&who={who}">
        <Icon name={icons.chevron_left}/>
      </a>
    }
    <a class="button" href="/?who={who}">"This week"</a>
    if monday.plus_days(7) is some(later) {
      <a class="button icon" aria-label="Next week" href="/?date={later}&who={who}">
        <Icon name={icons.chevron_right}/>
      </a>
    }
  </nav>
}

view DateFinder(who: Str) {
  fn turn_to(date: time.Date) {
    menus.close_popover()
    router.push("/?date={date}&who={who}")
  }

  <menus.Popover class="icon" aria-label="Find a date" popup_label="Turn to a date">
    view label() { <Icon name={icons.calendar}/> }
    <form on.submit={turn_to(form)}>
      <Field label="Turn to" name="date" type="date" required/>
      <button>"Go"</button>
    </form>
  </menus.Popover>
}

view DayPage(day: Day, is_today: Bool, may_offer: Bool, on.offer) {
  <section class="day" class.today={is_today} aria-label={words.day(day.date)}>
    <header>
      <h2><span>"{words.weekday(day.date)} "</span><b>"{day.date.day}"</b></h2>
      if is_today { <small>"Today"</small> }
      if may_offer {
        <button class="link" aria-label="Offer {words.day(day.date)}" on.click={on.offer()}>
          "+ Offer"
        </button>
      }
    </header>
    <div class="ruled">
      for entry in day.entries { <WrittenEntry entry={entry}/> }
      for i, moved in day.moved key i { <MovedEntry moved={moved}/> }
      if day.entries.is_empty() and day.moved.is_empty() { <p class="blank">"Nothing booked."</p> }
    </div>
  </section>
}

view MovedEntry(moved: Moved) {
  <div class="with-margin moved">
    <p class="writing">
      <del>"{moved.substitute}, {words.hours(moved.slot)}"</del>
      if moved.is_owed { <OwedStamp slot={moved.slot}/> }
    </p>
    <p class="margin"><a href={address_of(moved.id)}>"Moved to {words.day(moved.to)}"</a></p>
  </div>
}
