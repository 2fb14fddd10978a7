// A Word Between Figures: a conversation in the course of a country dance.
import ./floor { Floor }

fn main() {
  for dancer in Floor.opening().dancers {
    Console.print(if dancer is :guest(guest) { guest.title } else { "You" })
  }
}
