// A consultant marks which soil classes a fill may take.
import calls { Edit, Seen }
import server/backend { Now, ServerZone, Staff, Tx, User }
import ../share/posting { Note, Posting }
import ../share/soil { Soil }
import ./access
import ./account
import ./endings
import ./state { Approval, State }

pub data Decision { soils: List<Soil> = [], note: Note = "" }

// A decision as everyone sees it.
pub data Review { decision: Decision, consultant: Text, at: Moment }

pub fn review_of(db: State, user: User, site_id: Str) -> Review? {
  saved = try access.approval(db, user, site_id)
  Review {
    decision: Decision { soils: saved.soils, note: saved.note },
    consultant: account.name_of(db, saved.consultant_id),
    at: saved.at,
  }
}

// A fill as the consultant read it, so its manager can't move it during the review. An Edit can't
// tell a review that approved nothing from no review, so this says which it was.
pub data Reading { posting: Posting, is_reviewed: Bool }

// `change` is the form's Edit, and not a deal's Change. Its name is part of the call.
export mutation decide(
  staff: Staff,
  edit db: State,
  edit tx: Tx,
  now: Now,
  zone: ServerZone,
  site_id: Text,
  seen: Seen<Reading>,
  change: Edit<Decision>,
) -> Decision {
  // The store's rules say who may change an approval, and not what it's changed to.
  claim if succeeds {
    db.approvals.row(site_id) is some(saved)
      and saved.soils == result.soils
      and change.over(
        review_of(old db, User.of_staff(staff), site_id)?.decision else Decision {}
      ) returns asked
      and every soil: Soil { saved.soils.has(soil) == asked.soils.has(soil) }
  }

  claim db.approvals.differs_only_at((old db).approvals, site_id)

  user = User.of_staff(staff)
  site = access.site_to_review(db, tx, site_id)
  seen.check_unchanged(Reading { posting: site.posting(), is_reviewed: db.approvals.has(site_id) })
  Decision { soils: ticked, note } =
    change.over(review_of(db, user, site_id)?.decision else Decision {})
  soils = Soil.all.filter(soil => ticked.has(soil))
  withdrawn = db.approved_for(site_id).filter(soil => not soils.has(soil))
  extent = site.diary.limits.plan.extent()
  db.approvals.put(site_id, Approval { soils, note, consultant_id: tx.user_id, at: now, extent })
  today = db.stamp_today(tx, zone)
  endings.enforce_approval(edit db, edit tx, site_id, withdrawn, today)
  Decision { soils, note }
}
