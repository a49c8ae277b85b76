// Keys that play the start of a numbered expedition, for tests that need her somewhere in
// particular.

// In expedition 1, these keys pick up the bottle in the first room.
pub const first_bottle = "jjlll"

// In expedition 1, these keys leave her beside the feral cheese.
pub const to_the_cheese = "jjlllhhhjjjlljjjhl"

// In expedition 1, these keys leave her beside the darkness, and newly glowing.
pub const to_the_darkness = "jllljhhhjjjlljjjhljjjkkkhhkkkhkkhhhhjhhhhjjjjhhjjjhhhhhhjhhjhhhhhhhhhhhkkhhlljjlllllllllllklllllkkkkllkkhhhkkhhhhjhhhhhkllljllkllllllljjjjhhjjjhhhjhhjhhhhhhhhhhhkkhhhhs4s3s2"

// In expedition 196, these keys leave her inside the darkness on her last glowing dose.
pub const into_the_darkness = "oooos1s1s1jllllkkkkkkklljjlllll"

// In expedition 55, these keys leave her with nine bottles, and `o` then finds a tenth.
pub const nine_bottles = "ooohoohoohooog1s4s3s1g1oooooolooojjoololoog1s3m611s1g1ooohhh"
