// The shows that the office is working on.
import calls { Edit }
import server/backend { Staff, Tx }
import ./access
import ./state { Show, ShowDetails, State }

pub data Overview { key id: Text, details: ShowDetails }

export query list(db: State) -> List<Overview> {
  db.shows.all().map(row => Overview { id: row.key(), details: row.value().details })
}

export query one(db: State, id: Text) -> Overview {
  Overview { id, details: access.show(db, id).details }
}

export mutation add(_: Staff, edit db: State, edit tx: Tx, details: ShowDetails) -> Text {
  id = tx.new_id()
  db.shows.insert(id, Show { details })
  id
}

export mutation update(
  _: Staff,
  edit db: State,
  id: Text,
  change: Edit<ShowDetails>,
) -> ShowDetails {
  details = change.over(access.show(db, id).details)
  db.shows.put(id, Show { details })
  details
}
