// What the houses are called. The code counts them from 0, and visitors from 1.

const families: List<Text> = [
  "Heron", "Reed", "Otter", "Teal", "Sedge", "Minnow", "Willow", "Egret", "Loach", "Alder",
  "Dipper",
]

pub fn name_of(house: Int) -> Text {
  "{families[house % families.size]} House, no. {(house + 1).with_commas()}"
}
