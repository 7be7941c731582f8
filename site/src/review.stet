// What has changed since the license was last issued, and the button that issues it.
import locale
import extra/diff_view
import extra/prose_diff { Paragraph, Span }
import widgets/dialog
import widgets/toasts
import ./desk
import ./rules/casefile
import ./rules/license { License }
import ./rules/names
import ./rules/phrases
import ./rules/prose

pub view Review(on.close) {
  live is_current = desk.casefile.is_as_issued()
  live missing = casefile.missing(desk.license)
  live can_issue = not desk.is_draft and @missing.is_empty() and not @is_current

  fn issue() {
    var changed = copy desk.casefile
    if not changed.issue(locale.local_date(Clock.now()) else return) { return }
    if desk.put(changed) {
      toasts.show("Issued. The certificate is dated, and ready to print and sign.", kind: :success)
    }

    on.close()
  }

  <dialog.Dialog class="broad" aria-label="Review" on.close={on.close()}>
    <header>
      <h2>"Review the changes"</h2>
      <div class="row">
        <button class="ghost" on.click={on.close()}>"Close"</button>
        <button class="primary" disabled={not @can_issue} on.click={issue()}>"Issue"</button>
      </div>
    </header>
    if desk.is_draft {
      <p class="alert danger">
        "It can’t be issued with {desk.problems.size.with_noun("problem", "problems")} unresolved."
      </p>
    }
    if not @missing.is_empty() {
      <p class="alert danger">"It can’t be issued without {phrases.listed(@missing)}."</p>
    }
    match desk.casefile.last_issue {
      none => <p>"This license hasn’t been issued before."</p>
      some(last) if @is_current => <p>
        "Nothing has changed since it was issued on {locale.date(last.date)}."
      </p>
      some(last) => {
        (before, after) = (paragraphs(last.license), paragraphs(desk.license))
        <p class="aside">"Compared with the license issued on {locale.date(last.date)}."</p>
        if before == after {
          <p>
            "The certificate has a small change that isn’t shown here, such as a full stop or a line break."
          </p>
        } else {
          <diff_view.Prose before={before} after={after}/>
        }
      }
    }
  </dialog.Dialog>
}

// These are sentences, so they may hide a small change that takes the date off the certificate.
fn paragraphs(license: License) -> List<Paragraph> {
  given = license.particulars
  heard = if given.hearing is some(date) { " Heard on {locale.date(date)}." } else { "" }
  about = "No. {given.number}: {given.venue}, {phrases.stopped(given.address)} Held by {given.holder}, and supervised by {phrases.stopped(given.supervisor)}{heard}"

  var written: List<Paragraph> = [Paragraph { spans: [Span { text: about }] }]
  for clause in license.clauses() {
    spans = [heading(names.title(license, clause)), Span { text: prose.summary(license, clause) }]
    written.push(Paragraph { label: names.label(license, clause), spans })
  }

  for it in license.occasions_in_order() {
    title = heading(names.occasion(license, it.id))
    dates = Span { text: "{phrases.dates(it.first, it.last)}, every year." }
    written.push(Paragraph { label: names.occasion_label(license, it.id), spans: [title, dates] })
  }

  written
}

fn heading(title: Str) -> Span { Span { text: "{phrases.stopped(title)} ", marks: [:bold] } }
