// The stored data, and the rules that it follows. Rows are kept in memory, and each change is
// synced to a log on disk before its response is sent.
import server/private_rows { Private }
import server/saved_state { Tx }
import server/store
import ./access { Student }
import ./camera { Picture }
import ./dish { Dish }

const max_dishes = 200

pub data DishIndexes { id: store.Index<Text> }

pub DishIndexes is store.Indexes<(Text, Text), Private<Dish>> {
  fn add_keys(edit self, key: (Text, Text), _dish: Private<Dish>) { @id.add_unique(key.1) }
}

pub type State {
  // By student and dish id.
  pub dishes: store.Table<(Text, Text), Private<Dish>, store.InMemory, DishIndexes> = store.Table(),

  // By student, dish id and the picture's number, which starts at 1.
  pub pictures: store.Table<(Text, Text, Int), Private<Picture>> = store.Table(),
}

pub State is store.Tables

pub const database = saved_state.Database<State>.new()

// It's 0 if the student has no such dish.
fn State.picture_count(self, student: Student, owner: Str, dish_id: Str) -> Size {
  stored = @dishes.get((owner, dish_id)) else return 0
  student.read(stored)?.picture_count else 0
}

pub State is saved_state.Stored {
  keeps_members = true

  // This runs after every change. If a rule is broken, nothing is saved. Each
  // `proved require` shows that no route can break that rule.
  fn rules(before: State, after: State, edit tx: Tx) {
    // A new table won't compile until it's listed here.
    State { dishes, pictures } = after

    only_own_dishes = dishes.all_changes(before.dishes, ((owner, _), _, _) => owner == tx.user_id)
      and dishes.all_new_values(before.dishes, row => row.owner, id => id == tx.user_id)
    kept_only_own_dishes =
      tx.keeps_rule("a student can change only their own dishes", only_own_dishes)
    proved require kept_only_own_dishes

    only_own_pictures = pictures.all_changes(
      before.pictures,
      ((owner, _, _), _, _) => owner == tx.user_id,
    ) and pictures.all_new_values(before.pictures, row => row.owner, id => id == tx.user_id)
    kept_only_own_pictures =
      tx.keeps_rule("a student can add only their own pictures", only_own_pictures)
    proved require kept_only_own_pictures

    pictures_stay = pictures.all_old_rows(before.pictures, _ => false)
    kept_pictures_stay = tx.keeps_rule("a picture is never changed or removed", pictures_stay)
    proved require kept_pictures_stay

    student = access.writer_for(tx)
    dishes_move_forward = dishes.all_changes(before.dishes, (_, old_row, new_row) => {
      earlier = student.read(old_row else return true) else return false
      later = student.read(new_row else return false) else return false
      later.can_follow(earlier)
    })

    kept_dishes_move_forward = tx.keeps_rule(
      "a dish is never rewound, removed or changed once submitted",
      dishes_move_forward,
    )
    proved require kept_dishes_move_forward

    // So a dish's pictures are numbered from 1 to its count, and a submitted one gets no more.
    are_counted = pictures.all_changes(before.pictures, ((owner, id, number), _, _) => {
      before.picture_count(student, owner, id) < number <= after.picture_count(student, owner, id)
    })

    kept_are_counted = tx.keeps_rule("a picture is saved only as its dish counts it", are_counted)
    proved require kept_are_counted

    // The last that it counts is there, and the new ones have no gap.
    are_saved = dishes.all_changes(before.dishes, ((owner, id), _, _) => {
      count = after.picture_count(student, owner, id)
      count == before.picture_count(student, owner, id) or pictures.has((owner, id, count))
    })
      and pictures.all_changes(before.pictures, ((owner, id, number), _, _) => {
        number == before.picture_count(student, owner, id) + 1
          or pictures.has((owner, id, number - 1))
      })

    kept_are_saved = tx.keeps_rule("each picture that a dish counts is saved", are_saved)
    proved require kept_are_saved

    tx.guard_rule(
      "a student's dishes are within the quota",
      dishes.count_under(tx.user_id) <= max_dishes,
      message: "You have too many dishes.",
    )
  }
}
