// What has changed in one half of a pair, for whoever has to bring the other up to date.
import icons { Icon }
import extra/diff_view
import extra/prose_diff
import ../pair { Pair }
import ../words { say }

pub view Revision(pair: Pair, on.confirm) {
  source = pair.revised_half() else return
  earlier = pair.earlier_text(source) else return
  is_stale = pair.is_stale(source.other())

  <div class="revision" class.tone-query={is_stale}>
    <h3>
      <Icon name={icons.history}/>
      {say(if is_stale { :changed_since(source) } else { :what_changed(source) })}
    </h3>
    if is_stale {
      <button class="small outlined" on.click={on.confirm()}>
        {say(:still_right(source.other()))}
      </button>
    }
    <diff_view.Prose
      class="changes"
      lang={source.code}
      before={prose_diff.from_text(earlier)}
      after={prose_diff.from_text(pair.texts.get(source))}
    />
  </div>
}
