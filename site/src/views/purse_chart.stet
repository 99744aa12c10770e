// The purse over time. Each count is a dot, and a mismatch shades the days that it's confined to.
import locale
import ../rules/chart { Marker }
import ../rules/ledger { Line }
import ../screens
import ../store
import ../words

pub view PurseChart(lines: [Line]) {
  live drawn = chart.chart(lines, store.today)
  live points = @drawn.steps.map(point => "{point.x.to_fixed(2)},{point.y.to_fixed(2)}").join(" ")

  <figure class="chart">
    <figcaption>
      <span>"Cash in the purse since {words.day(@drawn.first)}"</span>
      <span class="key">"Count agreed"</span>
      <span class="key off">"Didn't agree"</span>
    </figcaption>
    <div class="scale" aria-hidden="true">
      <span>{words.rounded_money(@drawn.high)}</span>
      <span>{words.rounded_money(@drawn.low)}</span>
    </div>
    <div class="plot">
      <svg viewBox="0 0 100 100" preserveAspectRatio="none" aria-hidden="true">
        <polygon points="0,100 {@points} 100,100"/>
        <polyline points={@points}/>
      </svg>
      for month in @drawn.months() key month {
        // A name at the very end would hang off the chart.
        if @drawn.x_of(month, 0.0) > 95.0 { continue }
        <span class="month" aria-hidden="true" style.left="{@drawn.x_of(month, 0.0)}%">
          {locale.date(month, :short_month)}
        </span>
      }
      for marker in @drawn.markers key marker.check.id() { <CountMarker marker={marker}/> }
    </div>
  </figure>
}

view CountMarker(marker: Marker) {
  check = marker.check

  <a
    class="period"
    class.off={check.is_unresolved()}
    href={screens.count_link(check.id())}
    aria-label="Count of {words.day(check.to.when.date)}: {words.verdict(check)}"
    style.left="{marker.from_x}%"
    style.width="{marker.at.x - marker.from_x}%"
  >
    <span class="amount">
      if check.is_unresolved() {
        "{words.signed(check.difference())}"
      } else {
        "{words.day(check.to.when.date)}"
      }
    </span>
    <span class="dot" style.top="{marker.at.y}%"></span>
  </a>
}
