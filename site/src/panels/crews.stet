// What each crew is doing.
import icons { Icon }
import ../desk
import ../words

pub view Crews() {
  <ul class="crews" aria-label="Crews" tabindex="-1">
    for index, crew in desk.shift.crews {
      <li class.busy={not crew.is_free()}>
        <Icon name={icons.truck}/>
        <span>"{crew.name} {words.activity(desk.shift, crew)}"</span>
        if not crew.is_free() and desk.phase == :on_duty {
          <button class="link" aria-label="Call off {crew.name}" on.click={desk.call_off(index)}>
            "Call off"
          </button>
        }
      </li>
    }
  </ul>
}
