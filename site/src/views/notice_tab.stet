// The draft of a notice, as it will be printed.
import browser
import icons { Icon }
import widgets/toasts
import ../rules/book { Entry }
import ../rules/contract { Party }
import ../state
import ../today
import ../words/hold_words
import ../words/letter { Letter }
import ../words/notice { Days, Options }

// This lasts from one contract to the next.
var days: Days = 30

pub view NoticeTab(entry: Entry) {
  var answers_other_reading = false

  live options = Options {
    date: today.date,
    days: @days,
    answers_other_reading: @answers_other_reading,
  }

  live draft = notice.draft(state.book, entry.contract, @options)

  fn act_for(client: Party?) {
    state.change_contract(entry.id, saved => saved.client = client)
  }

  if @draft is some(draft) {
    <div class="beside">
      <Sheet letter={draft}/>
      <aside class="margin options" aria-label="Options for the notice">
        <h3>"Before you send it"</h3>
        <label>
          "We act for"
          <select value={entry.contract.client} on.change={act_for(value)}>
            <option value="">"Whoever is out of pocket"</option>
            <option value="supplier">"The supplier or landlord"</option>
            <option value="customer">"The customer or tenant"</option>
          </select>
        </label>
        <label>"Days to respond" <input inputmode="numeric" value={edit @days}/></label>
        if entry.contract.other_reading is some(clause) {
          if state.book.audit(entry.contract, clause).is_held() {
            <p class="muted">"The second reading is held, so the notice leaves it out."</p>
          } else {
            <label>
              <input type="checkbox" checked={edit @answers_other_reading}/>
              "Answer the second reading"
            </label>
          }
        }
        <div class="row">
          <button class="primary" on.click={copy_text(draft.plain_text())}>
            <Icon name={icons.clipboard}/>"Copy"
          </button>
          <button on.click={Files.download(File([draft.plain_text()], "{draft.title}.txt"))}>
            <Icon name={icons.download}/>"Download"
          </button>
          <button on.click={Window.print()}><Icon name={icons.printer}/>"Print"</button>
        </div>
        <small class="muted">
          "It's a draft. Check it against the contract's own words, its rules for notices, and any time limit on claims."
        </small>
      </aside>
    </div>
  } else if hold_words.reason(entry.audit) is some(why) {
    <div class="empty">
      <h3>"Some invoices can't be checked"</h3>
      <p>"There's no notice while {why}."</p>
    </div>
  } else {
    <div class="empty">
      <h3>"There's nothing to give notice of"</h3>
      <p>"A notice is drafted once a recorded invoice differs from a price that's final."</p>
    </div>
  }
}

action copy_text(text: Text) {
  skip if running

  if await Clipboard.write(text) {
    toasts.show("The notice is copied.", kind: :success)
  } else {
    toasts.show("This browser wouldn't copy it. Download it instead.", kind: :error)
  }
}

view Sheet(letter: Letter) {
  <article class="letter light" aria-label="Notice">
    <h3>{letter.title}</h3>
    <p class="head">
      for at, line in letter.head key at { <span>{line}</span> }
    </p>
    for at, section in letter.sections key at {
      <h4>{section.heading}</h4>
      <ol start={letter.first_number(at)}>
        for offset, paragraph in section.paragraphs key offset {
          <li>
            {paragraph.text}
            if not paragraph.steps.is_empty() {
              <dl>
                for number, step in paragraph.steps key number {
                  <dt>{step.label}</dt>
                  <dd>{step.text}</dd>
                }
              </dl>
            }
          </li>
        }
      </ol>
    }
  </article>
}
