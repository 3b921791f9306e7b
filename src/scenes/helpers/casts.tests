// The dealers, units and cuts that scenes start from.
import /src/main { with_server }
import /src/samples { april, january, march }
import ./api { User, add_cut, add_product, add_user, ship }

pub data Cast { ann: User, bo: User, rita: User, to_90: Int, to_80: Int }

// Ann is shipped A, B and C on 1 January, at 100. The price falls to 90 on the 10th, and to 80 on
// the 20th. Bo is another dealer, and Rita is a reviewer.
pub fn add_stock() -> Cast {
  (ann, bo, rita) = (add_user("ann"), add_user("bo"), add_user("rita", "reviewer"))
  _ = add_product()
  _ = ship(ann, january(1), ["A", "B", "C"])
  Cast { ann, bo, rita, to_90: add_cut(january(10), 100, 90), to_80: add_cut(january(20), 90, 80) }
}

pub fn with_stock(scene: fn(Cast)) { with_server(() => scene(add_stock())) }

// The scene is given cut X, from 500 to 450 on 1 March.
pub fn with_x(scene: fn(Int)) {
  with_server(() => scene(add_cut(march(1), 500, 450, add_product())))
}

// It's also given cut Y, from 450 to 420 on 1 April.
pub fn with_x_and_y(scene: fn(Int, Int)) { with_x(x => scene(x, add_cut(april(1), 450, 420))) }
