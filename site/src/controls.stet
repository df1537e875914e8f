// The buttons that lie over the picture.
import icons { Icon }
import extra/zoomable/buttons
import ./his_life
import ./music/band
import ./requests { send }
import ./world { Status }

pub view Controls(status: Status) {
  <div class="controls">
    <nav aria-label="Things to do">
      <button aria-pressed={status.shot == :fish} on.click={send(:frame(:fish))}>
        <Icon name={icons.fish}/>"Fish"
      </button>
      <button aria-pressed={status.shot == :tour} on.click={send(:frame(:tour))}>
        <Icon name={icons.circle_dot}/>"Roundabout"
      </button>
      <button on.click={send(:hear_memory)}><Icon name={icons.sparkles}/>"A memory"</button>
      <button id="open-life" aria-expanded={his_life.is_open} on.click={his_life.toggle()}>
        <Icon name={icons.book_open}/>"His life"
      </button>
      <button on.click={send(:tell_far_street)}>
        <Icon name={icons.megaphone}/>"Tell a far street"
      </button>
      <button aria-pressed={band.is_playing} on.click={band.toggle()}>
        <Icon name={if band.is_playing { icons.volume_2 } else { icons.volume_x }}/>"Band"
      </button>
    </nav>
    <div class="zoom">
      <buttons.Buttons
        can_zoom_in={status.can_zoom_in}
        can_zoom_out={status.can_zoom_out}
        on.zoom={send(:zoom(F32(value)))}
      />
    </div>
  </div>
}
