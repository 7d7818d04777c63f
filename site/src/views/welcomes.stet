// How a spring's wanderers are marked in the stack and the notebook.
import icons { Icon }
import ../rules/animals { Sex }
import ../rules/spring { Spring }
import ./words { welcome_line }

pub view WanderersMark() {
  <span class="wanderer mark" role="img" aria-label="Wanderer"><Icon name={icons.compass}/></span>
}

pub view Welcomes(spring: Spring) {
  for sex in Sex.all {
    if welcome_line(spring, sex) is some(line) {
      <p class="wanderer welcome"><Icon name={icons.compass}/>" {line}"</p>
    }
  }
}
