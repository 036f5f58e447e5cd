// What the page shows of a deal.
import server/backend { User }
import ./access
import ./negotiation { Position }
import ./state { State }

pub data DealDetail { position: Position }

export query one(user: User, db: State, id: Text) -> DealDetail {
  (deal, _) = access.deal(db, user, id)
  DealDetail { position: Position(id, deal) }
}
