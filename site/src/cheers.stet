// Where a win is announced, with a trophy and a burst of confetti.
import icons { Icon }
import widgets/toasts

const scraps = 24

pub view Cheers() {
  <toasts.ToastList icon={Trophy}/>
}

view Trophy(_kind: toasts.Kind) {
  <span class="trophy" aria-hidden="true">
    <Icon name={icons.trophy}/>
    for scrap in 0..scraps {
      <i style.rotate="{scrap * 360 / scraps}deg"></i>
    }
  </span>
}
