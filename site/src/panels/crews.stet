// What each crew is doing.
import icons { Icon }
import ../desk
import ../words
import ./clicks { is_first_click }

pub view Crews() {
  <ul class="crews" aria-label="Crews" tabindex="-1">
    for index, crew in desk.shift.crews {
      <li class.busy={not crew.is_free()}>
        <Icon name={icons.truck}/>
        <span>"{crew.name} {words.activity(desk.shift, crew)}"</span>
        if not crew.is_free() and desk.phase == :on_duty {
          is_advised = desk.hint is some(:call_off(advised, _, _)) and advised == index
          <button
            class={if is_advised { "small primary" } else { "link" }}
            aria-label="Call off {crew.name}"
            on.click={if is_first_click(event) { desk.call_off(index) }}
          >
            "Call off"
          </button>
        }
      </li>
    }
  </ul>
}
