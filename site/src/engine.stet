// The heavy work of each frame, which the page runs as Wasm.
import ./camera { Camera, Point }
import ./film { Film }
import ./liquid { Liquid }
import ./mesh { Mesh, Spot }
import ./picture { Picture }

export fn flowed(take liquid: Liquid, area: F64, seconds: F64) -> Liquid {
  liquid.flow(area, seconds)
  liquid
}

export fn picture_of(film: Film, camera: Camera) -> Picture? { Picture.of(film, camera) }

export fn nearest_spot(film: Film, camera: Camera, point: Point) -> Spot? {
  Mesh.of(film, camera).spots_at(film, point).first()
}
