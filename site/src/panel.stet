// The supervisor's desk: the clock, the tally, the ambulance calls, the plows, the past mornings
// and the ledger of snow.
import ./summary { Duty, Listing, Summary }
import ./town/callouts
import ./town/town { Morning }

const mornings_shown = 5

pub view Panel(summary: Summary) {
  // While it has the focus, these keys scroll it and don't move the map.
  <aside on.keydown.up={event.stop_propagation()} on.keydown.down={event.stop_propagation()}>
    <header>
      <h1>"Plows Before Breakfast"</h1>
      <p class="clock"><time>{summary.clock}</time><small>{summary.caption}</small></p>
      <Deadline row={summary.most_urgent()}/>
    </header>
    <Tally summary={summary}/>
    <Calls rows={summary.calls}/>
    <Fleet duties={summary.duties} overdue={summary.overdue}/>
    <Mornings mornings={summary.mornings} people={summary.people}/>
    <Ledger summary={summary}/>
  </aside>
}

// This is in the header so that a phone shows it without scrolling.
view Deadline(row: Listing?) {
  if row is some(urgent) {
    <p id="deadline" class="is-{urgent.outlook().name}">
      "{urgent.time()} call: " <b>{urgent.standing()}</b>
    </p>
  } else {
    <p id="deadline" class="muted">"No call is waiting."</p>
  }
}

view Calls(rows: [Listing]) {
  <section id="calls">
    <h2>"Ambulance calls"</h2>
    if rows.is_empty() { <p class="muted">"The first call is at 5:40 am."</p> }
    <ol>
      for row in rows key row.call.minute {
        <li class="is-{row.outlook().name}">
          <span>{row.time()}</span>
          <b>{row.standing()}</b>
          <small class.needs-plow={row.ambulance is some(:held | :stuck)}>{row.detail()}</small>
        </li>
      }
    </ol>
  </section>
}

view Tally(summary: Summary) {
  <section id="tally">
    <h2 class="headline"><strong>"{summary.at_work()}"</strong>" of {summary.people} at work"</h2>
    <div class="bar">
      for (status, count) in summary.by_status key status {
        <span class="is-{status.name}" style.flex-grow="{count}"></span>
      }
    </div>
    <dl>
      for (status, count) in summary.by_status key status {
        if status == :at_work { continue }
        <div class="is-{status.name}"><dt>{status.label}</dt><dd>"{count}"</dd></div>
      }
    </dl>
  </section>
}

view Fleet(duties: [Duty], overdue: Size) {
  on_priority = duties.count(duty => duty == :priority)
  digging = duties.count(duty => duty == :digging)

  <section id="fleet">
    <h2>"Plows"</h2>
    <div class="chips">
      for number, duty in duties key number { <span class="is-{duty.name}"></span> }
    </div>
    <p class="muted">
      "{on_priority} on priority streets, {digging} digging"
      if overdue > 0 { ", " <b>"{overdue.with_noun("car", "cars")} overdue"</b> }
    </p>
  </section>
}

// The number of each of the last few days, with its count.
fn latest<T: Copy>(mornings: [T]) -> List<(Int, T)> {
  first = max(mornings.size - mornings_shown, 0)
  List.filled_by(mornings.size - first, k => (first + k + 1, mornings[first + k]))
}

expect latest([170, 164, 166, 168, 178, 176]) == [(2, 164), (3, 166), (4, 168), (5, 178), (6, 176)]

view Mornings(mornings: [Morning], people: Size) {
  <section id="mornings">
    <h2>"At work by nine"</h2>
    if mornings.is_empty() { <p class="muted">"The first count is at 9:00 am."</p> }
    <ol>
      for (day, morning) in latest(mornings) key day {
        count = morning.at_work
        <li>
          <span>"Day {day}"</span>
          <div class="bar">
            <span class="is-at_work" style.flex-grow="{count}"></span>
            <span class="is-at_home" style.flex-grow="{people - count}"></span>
          </div>
          <b>"{count}"</b>
          <small>"{morning.in_time} of {callouts.per_morning} calls in time"</small>
        </li>
      }
    </ol>
  </section>
}

view Ledger(summary: Summary) {
  <section id="ledger">
    <h2>"Snow, in shovelfuls"</h2>
    <div class="bar">
      for (store, amount) in summary.snow key store {
        <span class="is-{store.name}" style.flex-grow="{amount}"></span>
      }
    </div>
    <dl>
      for (store, amount) in summary.snow key store {
        <div class="is-{store.name}"><dt>{store.label}</dt><dd>{amount.with_commas()}</dd></div>
      }
      <div class="total"><dt>"Fallen"</dt><dd>{summary.fallen.with_commas()}</dd></div>
    </dl>
  </section>
}
