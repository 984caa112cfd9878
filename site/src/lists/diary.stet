// What there is to do and to watch for each day, in a form to print for the hatchery's wall.
import icons { Icon }
import ../chips { EggChip, PlaceChip }
import ../rules/agenda { Item, agenda_for }
import ../state/planner
import ../words

const moves_in_overview = 4

pub view Diary() {
  var shows_past = false

  live items = agenda_for(planner.eggs).filter(item => @shows_past or item.day >= planner.today)

  <div class="sheet diary">
    <header class="row">
      <h2>"Day by day"</h2>
      <label class="end">
        <input type="checkbox" role="switch" checked={edit @shows_past}/>"Show past days"
      </label>
      <button class="small" on.click={Window.print()}><Icon name={icons.printer}/>"Print"</button>
    </header>
    if @items.is_empty() { <p class="note">"Nothing is coming up."</p> }
    for day in Set.of(@items.map(item => item.day)) {
      <section class.is-today={day == planner.today}>
        <h3>{words.weekday_and_date(day)}</h3>
        <ul>
          for i, item in @items.filter(it => it.day == day) key i { <Entry item={item}/> }
        </ul>
      </section>
    }
  </div>
}

view Entry(item: Item) {
  live age = item.age.with_noun("day", "days")

  <li>
    <EggChip id={item.egg} day={item.day}/>
    match item.happening {
      :laid => " is laid"
      :expected => " should be laid"
      :moves(from, to) => {
        " moves from "
        <PlaceChip place={from}/>
        " to "
        <PlaceChip place={to}/>
        " at {@age} old"
      }
      :falls_due(until) => " may hatch, and should by {words.date(until)}"
      :overdue => " is overdue"
      :hatched => " hatched at {@age} old"
      :failed => " failed at {@age} old"
    }
  </li>
}

pub view NextMoves() {
  live moves = agenda_for(planner.eggs)
    .filter(item => item.day >= planner.today and item.happening is :moves(_, _))

  <section aria-label="Next moves">
    <h3>"Next moves"</h3>
    if @moves.is_empty() { <p class="note">"None are planned."</p> }
    <ul class="next-moves">
      for i, item in @moves[..min(@moves.size, moves_in_overview)] key i {
        :moves(_, to) = item.happening else continue
        <li>
          <b>"{words.date(item.day)} "</b>
          <EggChip id={item.egg} day={item.day}/>
          " to "
          <PlaceChip place={to}/>
        </li>
      }
    </ul>
    if @moves.size > moves_in_overview {
      <p class="note">"The diary has {@moves.size - moves_in_overview} more."</p>
    }
  </section>
}
