// The form that posts a site, or edits one.
import editing { Draft }
import icons { Icon }
import router
import ../../share/plan { Plan, Weekday, monday_to_friday }
import ../../share/posting { Kind, Posting }
import ../../share/soil { Soil }
import ../../src/account
import ../../src/sites
import ./layout { Field }
import ./shell { Shell }
import ./tags { SoilTag }

pub view PostButtons() {
  live me = Server.account.me()

  if @me?.is_consultant == false {
    <div class="row">
      <a class="button dig toned" href="/post/dig">
        <Icon name={icons.arrow_up_from_line}/>"Post soil to remove"
      </a>
      <a class="button fill toned" href="/post/fill">
        <Icon name={icons.arrow_down_to_line}/>"Post fill needed"
      </a>
    </div>
  }
}

view PostScreen(kind: Kind) at "/post/{kind}" in Shell {
  live title = if kind is :dig { "Post soil to remove" } else { "Post fill needed" }
  var draft = Draft<Posting>.blank().preset((edit new) => new.plan.weekdays.set(monday_to_friday))

  <title>{@title}</title>
  <hgroup>
    <h1>{@title}</h1>
    if kind is :dig {
      <p>
        "You'll be matched with sites that are approved for your soil, and work on the same days."
      </p>
    } else {
      <p>
        "A consultant will mark which soil classes your site may take. Matches appear after that."
      </p>
    }
  </hgroup>
  <form
    class="posting"
    edits={edit @draft}
    key={kind}
    on.submit={
      id = await Server.sites.post(kind, form)
      form.reset()
      router.push("/sites/{id}")
    }
  >
    <PostingFields kind={kind} posting={edit @draft}/>
    <footer>
      <button class="primary">"Post site"</button>
      <button type="button" on.click={router.push("/")}>"Cancel"</button>
    </footer>
  </form>
}

view EditScreen(id: Text) at "/sites/{id}/edit" in Shell {
  live detail = await Server.sites.one(id)
  var draft = Draft.of(@detail.site.posting)

  <title>"Edit {@detail.site.posting.name}"</title>
  <hgroup>
    <h1>"Edit {@detail.site.posting.name}"</h1>
    <p>"The dates and amounts have to leave room for the loads that are already agreed."</p>
  </hgroup>
  <form
    class="posting"
    edits={edit @draft}
    key={id}
    on.submit={
      await Server.sites.update(id, form)
      router.push("/sites/{id}")
    }
  >
    <PostingFields kind={@detail.site.kind} posting={edit @draft} is_pinned={@detail.is_pinned}/>
    <footer>
      <button class="primary">"Save"</button>
      <button type="button" on.click={router.push("/sites/{id}")}>"Cancel"</button>
    </footer>
  </form>
}

view PostingFields(kind: Kind, edit posting: Draft<Posting>, is_pinned: Bool = false) {
  <div class="pair">
    <Field label="Site name" value={edit @posting.name} required/>
    <Field label="Location" value={edit @posting.location} required readonly={is_pinned}/>
  </div>
  if is_pinned {
    <p class="muted">
      "The location and soil class are fixed, since a review or an offer relies on them."
    </p>
  }
  <fieldset class="choices" disabled={is_pinned}>
    <legend>
      if kind is :dig { "Soil class" } else { "Soil class that you'd like" }
    </legend>
    for soil in Soil.all {
      <label>
        <input type="radio" value={soil.name} checked={edit @posting.soil} name="soil"/>
        <span class="two-lines"><SoilTag soil={soil}/><small>{soil.description}</small></span>
      </label>
    }
  </fieldset>
  <PlanFields plan={edit @posting.plan}/>
  <label>
    "Notes for other managers"
    <textarea
      value={edit @posting.notes}
      placeholder="Access, gate hours, test results…"
    ></textarea>
  </label>
}

view PlanFields(edit plan: Draft<Plan>) {
  <div class="pair">
    <Field label="First day" type="date" value={edit @plan.first_day} required/>
    <Field label="Last day" type="date" value={edit @plan.last_day} required/>
  </div>
  <fieldset class="weekdays">
    <legend>"Days that trucks can run"</legend>
    for day in Weekday.all {
      <label>
        <input type="checkbox" value={day.name} checked={edit @plan.weekdays}/>{day.label}
      </label>
    }
  </fieldset>
  <div class="pair">
    <Field label="Loads a day" inputmode="numeric" value={edit @plan.loads_per_day} required/>
    <Field label="Loads in all" inputmode="numeric" value={edit @plan.total_loads} required/>
  </div>
}
