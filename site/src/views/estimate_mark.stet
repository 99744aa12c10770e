// The badge beside an entry whose amount is an estimate.
import ../rules/entries { Entry }

pub view EstimateMark(entry: Entry) {
  if entry.is_estimated() { " " <span class="badge warning">"Estimated"</span> }
}
