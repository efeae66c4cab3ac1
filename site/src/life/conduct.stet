// What may happen to the ants within a tick. Each part of a tick claims to keep to this, which is
// how World.step's claims are proved. None of it runs.
import ../rules/roster { carries_on }
import ../world { World }

pub spec fn is_orderly(before: World, after: World) -> Bool {
  carries_on(before.roster, after.roster) and after.bodies.size == before.bodies.size
}
