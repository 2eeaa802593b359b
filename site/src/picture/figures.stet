// The animals' outlines, as SVG paths. Each faces right, with its feet at the origin.
import ../rules/animals { Animal, Species }

pub type Fur = coat | shade | pale | dark

// A leg swings from side to side as the animal walks, one way or the other.
pub data Part { fur: Fur, outline: Text, swing: F64 = 0.0 }

pub fn fur_color(animal: Animal, fur: Fur) -> Literal {
  match (animal.side, animal.species, fur) {
    (_, _, :pale) => "#fffaf2"
    (:russet, _, :dark) => "#3a2019"
    (:russet, :fox, :coat) => "#e0662a"
    (:russet, :stoat, :coat) => "#b0562b"
    (:russet, :hare, :coat) => "#d08a4c"
    (:russet, _, :shade) => "#a9501f"
    (:silver, _, :dark) => "#17213a"
    (:silver, :fox, :coat) => "#4676b0"
    (:silver, :stoat, :coat) => "#4f8fb8"
    (:silver, :hare, :coat) => "#7b9fd0"
    (:silver, _, :shade) => "#3a6199"
  }
}

pub fn parts(species: Species) -> [Part] {
  match species {
    :fox => fox
    :stoat => stoat
    :hare => hare
  }
}

fn part(fur: Fur, outline: Str, swing: F64 = 0.0) -> Part { Part { fur, outline, swing } }

// The parts are listed from the back: legs, tail, body, ears, head and face.
const fox: List<Part> = [
  part(:dark, "M-14-20 H-7 L-10-9 L-8-3 Q-3-2-5 0 H-11 L-15-9Z", swing: 1.0),
  part(:dark, "M4-20 H11 L9-3 Q14-2 12 0 H5Z", swing: -1.0),
  part(:dark, "M-22-22 H-13 L-18-9 L-17-2 Q-12-1-14 1 H-21 L-23-10Z", swing: -1.0),
  part(:dark, "M11-20 H18 L17-2 Q22-1 20 1 H13Z", swing: 1.0),
  part(:shade, "M-19-30 C-28-44-46-48-58-37 C-54-18-32-13-18-21Z"),
  part(:pale, "M-58-37 Q-53-42-46-43 L-44-37 L-48-34 L-43-29 L-48-24 Q-56-29-58-37Z"),
  part(:coat, "M-23-26 C-22-38-8-36 4-36 L20-38 C25-20 16-13 6-15 Q-5-17-14-13 Q-24-13-23-26Z"),
  part(:pale, "M12-34 L25-35 C26-26 22-18 15-15 C11-21 10-27 12-34Z"),
  part(:dark, "M22-51 L29-65 Q34-56 32-46Z"),
  part(:coat, "M10-45 Q9-57 13-65 Q21-60 24-51Z"),
  part(:dark, "M13-50 L14-60 L20-52Z"),
  part(:coat, "M10-42 C10-53 22-56 30-51 Q36-44 45-42 C42-34 32-31 23-31 Q13-31 6-38Z"),
  part(:pale, "M8-37 C18-43 28-40 44-40 C41-34 32-31 23-31 Q14-31 8-37Z"),
  part(:dark, "M27-45 a1.9 2.1 0 1 0 0-.1Z M42-42 a2.4 2.1 0 1 0 0-.1Z"),
]

const stoat: List<Part> = [
  part(:shade, "M-16-12 H-9 L-11-3 Q-5-2-7 0 H-15Z", swing: 1.0),
  part(:shade, "M6-12 H12 L11-3 Q16-2 14 0 H7Z", swing: -1.0),
  part(:coat, "M-22-18 Q-34-16-39-29 L-45-25 Q-40-8-22-10Z"),
  part(:dark, "M-37-25 Q-39-36-45-40 Q-50-30-43-21Z"),
  part(:coat, "M-25-13 H-16 L-19-2 Q-13-1-15 1 H-24Z", swing: 1.0),
  part(:coat, "M12-14 H19 L18-2 Q23-1 21 1 H13Z", swing: -1.0),
  part(
    :coat,
    "M-26-12 C-25-28-10-31 0-24 Q10-20 11-40 H25 C26-18 20-7 8-7 Q-4-13-12-8 Q-25-3-26-12Z",
  ),
  part(:pale, "M18-38 H25.5 C26-20 21-9 9-7 C15-13 18-22 18-38Z"),
  part(:shade, "M7-50 a4.5 5 0 1 0 0-.1Z M18-53 a3.5 4 0 1 0 0-.1Z"),
  part(:coat, "M9-43 C9-53 22-55 28-50 Q33-46 37-44 C34-37 26-35 19-36 Q10-36 9-43Z"),
  part(:pale, "M17-37 Q24-43 36-42 Q31-34 19-34Z"),
  part(:dark, "M23-46 a1.9 2.1 0 1 0 0-.1Z M34.5-44 a2 1.8 0 1 0 0-.1Z"),
]

const hare: List<Part> = [
  part(:shade, "M6-14 H12 L11-3 Q16-2 14 0 H7Z", swing: -1.0),
  part(:pale, "M-31-15 a6 6 0 1 0 0-.1Z"),
  part(:coat, "M-24-12 C-25-31-6-37 8-30 C19-28 21-20 17-11 Q12-3-8-2 Q-23-2-24-12Z"),
  part(:coat, "M11-14 H18 L17-2 Q22-1 20 1 H12Z", swing: -1.0),
  part(:pale, "M12-26 H21 Q22-16 16-10 Q10-17 12-26Z"),
  part(:shade, "M-13-21 Q1-20-3-5 Q6-4 4 1 H-18 Q-22-3-16-5 H-7 Q-2-17-13-21Z", swing: 1.0),
  part(:shade, "M10-37 C-2-44-8-56-7-64 C2-61 12-51 15-40Z"),
  part(:coat, "M12-38 C4-50 3-64 7-71 C15-65 20-52 19-40Z"),
  part(:pale, "M14-44 Q8-54 8.5-63 Q15-55 16-44Z"),
  part(:dark, "M5-64 L7-71 L12-65Z M-6.5-58 L-7-64 L-1-61Z"),
  part(:coat, "M7-33 C7-44 19-47 26-40 Q33-33 32-30 C29-24 18-23 13-25 Q7-28 7-33Z"),
  part(:dark, "M19-35 a2.1 2.4 0 1 0 0-.1Z M29.5-31.5 a1.7 1.5 0 1 0 0-.1Z"),
]
