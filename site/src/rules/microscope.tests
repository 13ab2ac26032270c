import ./lives { Lives }
import ./practice

test "the living cells are those that show, and each is in the view" {
  family = Lives(practice.truth()).of_family(each(1..=9))
  for frame in 1..=120 {
    living = sprites(family, frame).filter(it => it.look != :dead)
    expect living.map(it => it.id) == family.filter(it => it.is_living_at(frame)).map(it => it.id)
    expect living.all(
      it => 0.0 < it.center.x < width and -it.radius < it.center.y < height + it.radius
    )
  }
}
