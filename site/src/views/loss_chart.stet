// The filter: a slider for the most she could bear to lose, over a chart of every policy's losses.
import icons { Icon }
import locale
import ../choices
import ../planner
import ../rules/comparison { Quote }
import ../rules/money { Amount, brief }
import ../rules/scale
import ../rules/topic { Topic }
import ./amounts { amount_in }
import ./policy_sheet { PolicyName }

view Dot(topic: Topic, ...span) {
  (look, mark): (HtmlName, Text) = match topic {
    :mishap(position, _, _) => ("series-{position % 6}", "{position + 1}")
    :bad_trip => ("bad-trip", "T")
  }

  <span class="dot {look}" ...>{mark}</span>
}

pub view LossChart() {
  <section id="bearable" class="sheet">
    <Header/>
    <div class="chart">
      <Slider/>
      <ul>
        for quote in planner.quotes key quote.policy.name { <PolicyRow quote={quote}/> }
      </ul>
      <Axis/>
    </div>
    <ul class="legend">
      for i, topic in planner.topics key i {
        <li><Dot topic={topic}/>{topic.title()}</li>
      }
    </ul>
  </section>
}

view Header() {
  var is_refused = false

  task follow_slider {
    restart on choices.bearable

    @is_refused = false
  }

  fn enter(text: Str) {
    entered = amount_in(text)
    @is_refused = entered is none
    if entered is some(amount) { choices.set_bearable(amount) }
  }

  <header>
    <hgroup>
      <h2>"How much could you bear to lose?"</h2>
      <p class="about">
        "Each dot is your own loss in one mishap"
        if planner.has_bad_trip { ", and the square is your bad trip" }
        ". Any policy that crosses your line is out."
      </p>
      if @is_refused {
        <p class="refusal" role="alert">"Enter an amount of $0 or more, such as 2,500 or 99.50."</p>
      }
    </hgroup>
    <div class="input">
      <span>"$"</span>
      <input
        inputmode="decimal"
        aria-label="Most you could lose, in dollars"
        value={money.without_sign(choices.bearable)}
        on.change={enter(value)}
      />
    </div>
  </header>
}

view Slider() {
  <div class="line heads">
    <small class="name" aria-hidden="true"><span>"Policy"</span><span>"Price"</span></small>
    <small class="most" aria-hidden="true">"Worst loss"</small>
    <input
      type="range"
      min="0"
      max={scale.last_notch}
      aria-label="Most you could lose"
      aria-valuetext={brief(choices.bearable)}
      value={scale.nearest_notch(choices.bearable)}
      on.input={choices.set_bearable(scale.amount_at(value))}
    />
  </div>
}

view PolicyRow(quote: Quote) {
  var is_open = false
  live is_out = not choices.shortlist.any(it => it.policy.name == quote.policy.name)

  <li class="line" class.out={@is_out}>
    <span class="name">
      <b><PolicyName policy={quote.policy}/></b><small>{brief(quote.price)}</small>
    </span>
    <Track quote={quote} on.press={@is_open = not @is_open}/>
    <span class="most">
      <span class="sr-only">
        if @is_out { "Out, as you could lose " } else { "You could lose " }
      </span>
      <b>{brief(quote.worst_loss())}</b>
      <button
        class="icon ghost small"
        aria-label="Each loss with {quote.policy.name}"
        aria-expanded={@is_open}
        on.click={@is_open = not @is_open}
      >
        <Icon name={icons.chevron_down}/>
      </button>
    </span>
    if @is_open { <Losses quote={quote}/> }
  </li>
}

view Track(quote: Quote, on.press) {
  live losses = planner.topics.map(topic => topic.settlement_in(quote).own_loss())
  live lanes = scale.lanes_for(@losses.map(loss => scale.nearest_notch(loss)))

  <div
    class="track"
    role="presentation"
    aria-hidden="true"
    style.--lanes="{(@lanes.max() else 0) + 1}"
    on.click={on.press()}
  >
    <div class="beyond" style.left="{scale.position_of(choices.bearable)}%"></div>
    <div class="reach" style.width="{scale.position_of(quote.worst_loss())}%"></div>
    for i, topic in planner.topics key i {
      <Dot
        topic={topic}
        style.left="{scale.position_of(@losses[i])}%"
        style.--lane="{@lanes[i]}"
        data-tip="{topic.title()}: you lose {brief(@losses[i])}"
      />
    }
  </div>
}

// The dots in words, since only a mouse can reach their tooltips.
view Losses(quote: Quote) {
  <dl class="losses">
    for i, topic in planner.topics key i {
      <div>
        <dt><Dot topic={topic} aria-hidden="true"/><span class="title">{topic.title()}</span></dt>
        <dd>{brief(topic.settlement_in(quote).own_loss())}</dd>
      </div>
    }
  </dl>
}

view Axis() {
  <div class="line" aria-hidden="true">
    <div class="axis">
      for mark in scale.marks {
        <span style.left="{scale.position_of(mark)}%">{mark_label(mark)}</span>
      }
    </div>
  </div>
}

fn mark_label(mark: Amount) -> Text {
  label = if mark >= 1000 {
    "${locale.number(F64(mark.to_int(:down)) / 1000.0)}k"
  } else {
    brief(mark)
  }

  if mark == scale.marks.last() { "{label}+" } else { label }
}
