// The cautions about a pair, each in a sentence.
import icons { Icon }
import locale
import ../caution { Caution }
import ../words { say }

pub view CautionList(cautions: [Caution]) {
  for at, caution in cautions key at {
    <p class="caution tone-query">
      <Icon name={icons.eye}/>
      match caution {
        :reordered(kind) => <span>{say(:reordered(say(:kind(kind))))}</span>
        :same_words => <span>{say(:same_words)}</span>
        :unlisted(names) => <span>
          "{say(:unlisted(locale.list(names)))} "
          <a href="#names">{say(:add_official_name)}</a>
        </span>
      }
    </p>
  }
}
