// Listing the company's payment processors, and adding, changing or removing one.
import calls { Edit, Seen }
import server/backend { Tx, User }
import server/private_rows { Private }
import ../share/processor { Processor }
import ./access
import ./state { SavedProcessor, State, company, max_processors }

pub data Listed { key id: Text, processor: Processor }

export query list(user: User, db: State) -> List<Listed> { access.processors(db, user) }

export query may_change(user: User) -> Bool { access.may(user, :reconcile) }

export mutation add(user: User, edit db: State, edit tx: Tx, processor: Processor) {
  others = access.processors_to_change(db, user)
  check_name_is_free(processor, others)
  if others.size >= max_processors {
    fail calls.invalid("There can't be more than {max_processors} processors.")
  }

  db.processors.insert(tx.new_id(), Private(company, SavedProcessor { processor }))
}

export mutation change(user: User, edit db: State, id: Text, typed: Edit<Processor>) -> Processor {
  all = access.processors_to_change(db, user)
  processor = typed.over(find(all, id).processor)
  check_name_is_free(processor, all.filter(other => other.id != id))
  db.processors.put(id, Private(company, SavedProcessor { processor }))
  processor
}

export mutation remove(user: User, edit db: State, seen: Seen<Listed>) {
  seen.check_unchanged(find(access.processors_to_change(db, user), seen.value.id))
  db.processors.remove(seen.value.id)
}

fn find(all: [Listed], id: Str) -> Listed {
  all.first_where(listed => listed.id == id)
    else fail calls.not_found("Someone has just removed that processor.")
}

fn check_name_is_free(processor: Processor, others: [Listed]) {
  if others.first_where(other => other.processor.key() == processor.key()) is some(taken) {
    fail calls.invalid("There's already a processor named {taken.processor.name}.", field: "name")
  }
}
