// Where a manager enters their hotel's figures for the open month.
import icons { Icon }
import ../../share/month_names { month_title }
import ../../src/reports { OwnReport }
import ./due_date { DueDate }
import ./figures_form { FiguresForm }
import ./layout { Shell }
import ./report_status { StatusBadge }

view FiguresScreen() at "/figures" in Shell {
  live report = await Server.reports.mine()

  <title>"Your figures"</title>
  if @report is some(report) {
    <div class="stack report">
      <header>
        <hgroup>
          <h1>"{report.hotel_name}, {month_title(report.month)}"</h1>
          <p class="row"><StatusBadge status={report.status}/><DueDate due={report.due}/></p>
        </hgroup>
      </header>
      <Progress report={report}/>
      <FiguresForm key="{report.hotel_id} {report.month}" report={report}/>
    </div>
  } else {
    <div class="empty">
      <Icon name={icons.calendar_clock}/>
      <h1>"No month is open"</h1>
      <p>"You can enter figures once your director opens the next one."</p>
    </div>
  }
}

view Progress(report: OwnReport) {
  match report.status {
    none => {}
    some(:waiting) => <p class="alert">
      "Your director has these figures. You can still correct them."
    </p>
    some(:approved) => <p class="alert success">
      "These figures will count. If you change anything, they'll need approving again."
    </p>
    some(:sent_back) => <p class="alert danger">
      "Your director sent these back: “{report.reply}”"
    </p>
  }
}
