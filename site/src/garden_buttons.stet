// The buttons that lead from a catalog to a gardener's own garden.
import icons { Icon }
import widgets/toasts
import ../../share/calendar
import ../../src/gardens
import ./plantings { when }
import ./ways { Schedule }

pub view MyRegionButton(region_id: Str, my_region: Text?) {
  if my_region == region_id {
    <MyRegionBadge/>
  } else {
    <button class="screen-only" on.click={await Server.gardens.choose_region(region_id)}>
      <Icon name={icons.map_pin}/>"Make this my region"
    </button>
  }
}

pub view MyRegionBadge() {
  <span class="badge success"><Icon name={icons.map_pin}/>"Your region"</span>
}

// It sends just the days that it's given.
pub view PlanButton(
  region_id: Str,
  variety_id: Str,
  schedule: Schedule,
  is_signed_in: Bool,
  my_region: Text?,
) {
  fn plan() {
    (date, start) = (calendar.date_on(schedule.planted), schedule.start.map(calendar.date_on))
    await Server.gardens.plan(region_id, variety_id, date, start: start)
    toasts.show("It's in your garden {when(date, start, preposition: "for")}.", kind: :success)
  }

  if not is_signed_in {
    <a class="button" href="/garden">"Sign in to plan a garden"</a>
  } else if (my_region else region_id) == region_id {
    <button class="primary" on.click={await plan()}>
      if schedule.start is none { "Add to my garden" } else { "Add this start to my garden" }
    </button>
  } else {
    <p class="muted">"Your garden is in another region."</p>
    <MyRegionButton region_id={region_id} my_region={my_region}/>
  }
}
