// Points out what's doubtful in the lines that aren't held.
import ./faithful
import ./forms
import ./line { Flag, Line }
import ./meaning { Job }
import ./spotting

pub fn add_to(edit lines: List<Line>, job: Job) {
  claim faithful.only_add_remarks(lines, old lines)
  claim every at, one in lines { one.is_held() == (old lines)[at].is_held() }

  shared_names = job.names().filter(name => job.owners_of(name).size > 1)
  repeats = find_repeats(lines, job)
  for edit one in lines {
    if one.is_held() or forms.is_comment(one.text) { continue }

    if repeats.get(one.number) is some(flag) { one.flags.push(flag) }
    if forms.assignment_of(one.text) is some(set) and set.is_spaced and not job.has_had(set.name) {
      one.flags.push(:unknown(set.name))
    }

    for name in shared_names {
      word = name.cut_last(' ').1 else name
      if spotting.has_stray_word(one.text, word, one.spots) {
        is_in_comment = not spotting.has_stray_word(forms.code_of(one.text), word, one.spots)
        one.flags.push(:stray_word(word, name, is_in_comment))
      }
    }
  }
}

// The flags of the lines that set one setting under the same heading, by their numbers.
fn find_repeats(lines: [Line], job: Job) -> Map<Int, Flag> {
  var bed = ""
  var setters = Map<(Text, Text), List<Int>>()
  for one in lines {
    if forms.heading_of(one.text) is some(name) { bed = name }
    if one.is_held() { continue }

    set = forms.assignment_of(one.text) else continue
    setting = job.setting_called(set.name) else continue
    setters.get_or_insert((bed, setting.id), []).push(one.number)
  }

  var flags = Map<Int, Flag>()
  for (_, id), numbers in setters {
    [first, second, ..] = numbers else continue
    setting =
      job.features.first_where(feature => feature.id == id) else panic("{id} was just found.")
    for number in numbers {
      flags[number] =
        :set_twice(setting, if number == first { second } else { first }, numbers.size - 2)
    }
  }

  flags
}
