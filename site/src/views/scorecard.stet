// The six counts that sum up one shift, or all of them.
import ../rules/summary { Summary }

pub view Scorecard(summary: Summary) {
  <dl class="scorecard">
    <Count label="On time" tone="on_time" count={summary.on_time}/>
    <Count label="Early or late" tone="early" count={summary.mistimed}/>
    <Count label="After the event" tone="after_event" count={summary.after_event}/>
    <Count label="Misses" tone="miss" count={summary.misses}/>
    <Count label="False alarms" tone="false_alarm" count={summary.false_alarms}/>
    <Count label="Spells flagged" tone="flagged" count={summary.flagged}/>
  </dl>
}

view Count(label: Str, tone: Literal, count: Int) {
  <div class="tone-{tone}" class.zero={count == 0}>
    <dt>{label}</dt>
    <dd>"{count}"</dd>
  </div>
}
