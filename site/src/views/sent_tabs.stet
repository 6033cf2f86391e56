import widgets/tabs
import ../progress { Progress }

// A numbered tab for each sheet or strip that has been sent, and "Next" for the preview. There are
// none until one has been sent. Only a screen reader hears `noun` before a number, and `next_noun`
// after "Next".
pub view SentTabs(
  id: HtmlName,
  progress: Progress,
  selected: Int,
  noun: Str,
  next_noun: Str? = none,
  on.select: Int,
  ...div,
) {
  if progress.sent > 0 {
    <tabs.Tabs
      id={id}
      items={progress.indexes()}
      selected={selected}
      on.select={on.select(value)}
      ...
    >
      view label(index) {
        if index == progress.sent {
          "Next"
          if next_noun is some(word) { <span class="sr-only">" {word}"</span> }
        } else {
          <span class="sr-only">"{noun} "</span> "{index + 1}"
        }
      }
    </tabs.Tabs>
  }
}
