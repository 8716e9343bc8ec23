// What a director sees while no month is open.
import icons { Icon }
import time { YearMonth }
import ../../share/month_names { month_title }
import ../../src/months { Setup }
import ./due_date { today }
import ./layout { Field }

pub view Opening(setup: Setup) {
  <header>
    <hgroup>
      <h1>"No month is open"</h1><p>"Open one, and managers can send you their figures."</p>
    </hgroup>
  </header>
  <div class="columns">
    <div class="card stack">
      <h2>"Before you begin"</h2>
      <ol class="list">
        <Step
          is_done={setup.measures > 0}
          path="measures"
          title="Choose the measures"
          progress="{setup.measures} chosen"
        />
        <Step
          is_done={setup.hotels >= 2}
          path="hotels"
          title="Add at least two hotels"
          progress="{setup.hotels} competing"
        />
        <Step
          is_done={setup.hotels_with_managers == setup.hotels and setup.hotels > 0}
          path="people"
          title="Invite their managers"
          progress="{setup.hotels_with_managers} of {setup.hotels.with_noun("hotel", "hotels")} covered"
        />
      </ol>
    </div>
    <OpeningForm closed={setup.closed}/>
  </div>
}

view Step(is_done: Bool, path: Str, title: Str, progress: Str) {
  <li>
    <span class={if is_done { "success" } else { "muted" }}>
      <Icon name={if is_done { icons.circle_check } else { icons.circle_dashed }}/>
    </span>
    <div><a href="/{path}">{title}</a><small>{progress}</small></div>
  </li>
}

// How many months a director can go back, to fill in the league's history.
const months_offered = 24

view OpeningForm(closed: [YearMonth]) {
  var day = today()
  live choices = List
    .filled_by(months_offered, back => @day.year_month().plus_months(-back))
    .filter_map(it => it)
    .filter(it => not closed.has(it))

  // Figures are usually collected for the month that has just ended.
  live usual = @choices.first_where(it => it.months_until(@day.year_month()) == 1)
    else @choices.first()
    else @day.year_month()

  // allow(unchecked-edit): The month and the date are only suggestions.
  <form class="card" on.submit={await Server.months.open(form)}>
    <h2>"Open a month"</h2>
    <div>
      <label>
        "Month"
        <select name="month" value="{@usual}">
          for month in @choices key "{month}" {
            <option value="{month}">{month_title(month)}</option>
          }
        </select>
      </label>
    </div>
    <Field
      label="Figures due by"
      name="due"
      type="date"
      value="{@day.plus_days(7) else @day}"
      required
    />
    <footer><button class="primary">"Open the month"</button></footer>
  </form>
}
