// A newcomer's five posts, each as a ring that fills over its week.
import icons { Icon }
import locale
import ../../share/terms { posts_needed }
import ../../src/progress { Progress }

pub view ProgressMeter(progress: Progress) {
  <div class="meter">
    <ol>
      for position in 0..posts_needed { <Ring days={progress.days.get(position)}/> }
    </ol>
    <p class="stood">"{progress.stood} of {posts_needed} posts have stood for a week"</p>
    <p class="outlook muted">
      if progress.due is some(due) {
        "On course to be a regular on {locale.moment_date(due)}"
      } else {
        "{(posts_needed - progress.days.size).with_noun("more post", "more posts")} needed to become a regular"
      }
    </p>
  </div>
}

// `days` is none for a post that's still to come.
view Ring(days: Int?) {
  <li class.done={days == 7} class.unwritten={days is none}>
    <svg viewBox="0 0 40 40" aria-hidden="true">
      <circle class="track" cx="20" cy="20" r="18"/>
      if days is some(count) {
        <circle class="arc" cx="20" cy="20" r="18" pathLength="7" stroke-dasharray="{count} 7"/>
      }
    </svg>
    match days {
      none => <span class="sr-only">"Still to come"</span>
      some(7) => {
        <Icon name={icons.check}/><span class="sr-only">"A whole week"</span>
      }
      some(count) => <span data-tip="It has stood for {count} of 7 days">"{count}d"</span>
    }
  </li>
}
