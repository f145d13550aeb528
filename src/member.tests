// How many corrections the member remembers the numbers of.
pub fn remembered_by(member: Member) -> Int { member.latest?.first_numbers.size else 0 }
