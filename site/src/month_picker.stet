// Moving between the months that have closed.
import icons { Icon }
import time { YearMonth }
import ../../share/month_names { month_title }

pub view MonthPicker(shown: YearMonth, months: [YearMonth], on.pick: YearMonth) {
  <select class="period" aria-label="Month" value={shown} on.change={on.pick(value)}>
    for month in months.reversed() key "{month}" {
      <option value="{month}">{month_title(month)}</option>
    }
  </select>
}

pub view NothingClosed() {
  <div class="empty">
    <Icon name={icons.hourglass}/>
    <h1>"No results yet"</h1>
    <p>"They'll be here as soon as the director closes a month."</p>
  </div>
}
