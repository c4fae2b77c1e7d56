// Everything that has happened, with the latest first.
import icons { Icon }
import ../desk
import ../log_words { Tone, sentence, tone }
import ../words

table icon(tone: Tone) -> icons.Drawing {
  :alarm     => icons.zap
  :reading   => icons.radio_tower
  :call      => icons.phone
  :crew      => icons.truck
  :switching => icons.toggle_left
  :good      => icons.lightbulb
}

pub view EventLog() {
  <section class="log" role="log" aria-label="Log" tabindex="0">
    <ol>
      for i, entry in reverse desk.shift.log key i {
        <li class="tone-{tone(entry.event).name}">
          <time>{words.clock(entry.minute)}</time>
          <Icon name={icon(tone(entry.event))}/>
          <span>{sentence(desk.shift, entry.event)}</span>
        </li>
      }
      <li>
        <time>{words.clock(0)}</time>
        <Icon name={icons.cloud_lightning}/>
        <span>"Shift started. The wind is getting up."</span>
      </li>
    </ol>
  </section>
}
