// A garden's next days of work.
import ../../share/calendar { Day, days_in_year }
import ./calendar_chart { Job }
import ./plantings { Planting }
import ./today
import ./ways { Schedule }

pub view NextJobs(plantings: [Planting]) {
  <dl class="stats wordy">
    for day in next_workdays(plantings, today.date.number()) {
      <div class.busy={day.jobs.size > 2}>
        date = calendar.label(today.date.number() + day.wait)
        <dt>
          if day.wait == 0 {
            "Today, {date}"
          } else {
            "In {day.wait.with_noun("day", "days")}, on {date}"
          }
        </dt>
        for job in Job.all {
          titles = day.jobs.filter(it => it.0 == job).map(it => it.1)
          if not titles.is_empty() { <dd>"{job.verb} {titles.join(", ")}"</dd> }
        }
      </div>
    }
  </dl>
}

// `wait` is in days, and each job is with a variety's name and crop.
data Workday { key wait: Int, jobs: List<(Job, Text)> = [] }

// The next four days that have any work. A day that has passed comes round again next year.
fn next_workdays(plantings: [Planting], from: Day) -> List<Workday> {
  var by_wait = Map<Int, Workday>()
  for Planting { seed, schedule, .. } in plantings {
    for (job, day) in jobs_of(schedule) {
      wait = (day - from).floor_mod(days_in_year)
      by_wait.get_or_insert(wait, Workday { wait }).jobs.push((job, seed.title()))
    }
  }

  var days = by_wait.values().sorted_by(day => day.wait)
  days.truncate(4)
  days
}

fn jobs_of(schedule: Schedule) -> List<(Job, Day)> {
  start = schedule.start else return [(:sow, schedule.planted), (:pick, schedule.ripe)]
  [(:start, start), (:plant_out, schedule.planted), (:pick, schedule.ripe)]
}
