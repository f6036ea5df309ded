// The day's schedule, with a lane for each cat, and the cat's wave running through it.
import icons { Icon }
import ./clock { Tick, ticks_per_hour, time_text }
import ./day { Day }
import ./level { Appointment, Cat, Level }
import ./review { Stretch }
import ./wave
import ./wording

// How far across the day a tick is, as a percentage.
fn across(level: Level, tick: Tick) -> F64 {
  100.0 * F64(tick - level.opens) / F64(level.closes - level.opens)
}

// `costliest` is none until the day is over.
pub view Timeline(day: Day, costliest: Stretch?) {
  <section class="timeline lanes-{day.level.cats.size}" aria-label="The day's schedule">
    <div class="hours">
      for tick in day.level.opens..=day.level.closes by ticks_per_hour {
        <span class="hour" style.left="{across(day.level, tick)}%">{time_text(tick)}</span>
      }
      <time style.left="{across(day.level, day.now)}%">{time_text(day.now)}</time>
    </div>
    <div class="lanes">
      for index, cat in day.level.cats key index { <Lane day={day} index={index} cat={cat}/> }
      for index, peek in day.peeks key index {
        <div class="peek-mark" style.left="{across(day.level, peek.at)}%"></div>
      }
      if costliest is some(stretch) {
        left = across(day.level, stretch.from)
        <div
          class="costly"
          style.left="{left}%"
          style.width="{across(day.level, stretch.to) - left}%"
        ></div>
      }
      <div class="now" style.left="{across(day.level, day.now)}%"></div>
    </div>
    <p class="legend">
      <span class="so-far">"Chance of being awake"</span>
      <span class="ahead">"If you look away"</span>
      if costliest is some(stretch) {
        <span class="costly-key">"Costliest stretch, {wording.times(stretch)}"</span>
      }
      <span class="aim">"Keep the line high for meals, and low for naps"</span>
    </p>
    <p class="rates">
      for index, cat in day.level.cats key index {
        <span>"{cat.name}'s arrow goes round in " <b>{wording.turning_time(cat)}</b> "."</span>
      }
    </p>
  </section>
}

view Lane(day: Day, index: Size, cat: Cat) {
  live level = day.level
  live tip_percent = 100.0 * F64(wave.y_of(day.angle(index))) / F64(wave.height)

  <div class="lane" role="group" aria-label="{cat.name}'s schedule">
    <span class="owner">{cat.name}</span>
    for appointment in cat.schedule key appointment.from {
      <Booking
        level={@level}
        appointment={appointment}
        points={if day.now > appointment.from { day.points_for(index, appointment) } else { none }}
      />
    }
    <div class="plot" aria-hidden="true">
      <svg
        viewBox="{@level.opens} 0 {@level.closes - @level.opens} {wave.height}"
        preserveAspectRatio="none"
      >
        <polyline class="forecast" points={wave.forecast(day, index)}/>
        <polyline class="history" points={wave.history(day, index)}/>
      </svg>
      <div class="tip" style.left="{across(@level, day.now)}%" style.top="{@tip_percent}%"></div>
    </div>
  </div>
}

// `points` is none until the appointment has begun.
view Booking(level: Level, appointment: Appointment, points: Int?) {
  live left = across(level, appointment.from)

  <div
    class="booking {appointment.activity.wants.name}"
    style.left="{@left}%"
    style.width="{across(level, appointment.to) - @left}%"
  >
    <p>
      <Icon name={if appointment.activity == :nap { icons.moon } else { icons.utensils }}/>
      <span class="activity">{appointment.activity.label}</span>
      <span class="sr-only">
        " from {time_text(appointment.from)} to {time_text(appointment.to)} "
      </span>
      if points is some(gathered) { <b>{gathered}</b> }
    </p>
  </div>
}
