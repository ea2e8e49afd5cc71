import ./forecast { Forecast }
import ./samples { Sample, interval_after }

test "a keeper who goes by the summary tops off on the forecast's days" (sample: Sample) {
  routine = sample.routine()
  text = summary(routine, 40, none)
  interval = interval_after(text, "Top-offs:")
  var forecast = Forecast(routine, Tank.today(routine), routine.largest_change()), counted = 0
  for day in 1..=3 * routine.change_every {
    counted += 1
    is_change_day = day % routine.change_every == 0
    is_due = interval is some(days) and counted % days == 0
    tops_off = is_due or is_change_day and text.contains("just before each change")
    expect tops_off == (forecast.next_day().topped_off is not none)

    // The keeper goes by the calendar, unless the summary says otherwise.
    if is_change_day and text.contains("counted from the last change") { counted = 0 }
  }
}
