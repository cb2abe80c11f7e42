// What was entered in a case, in a form that outlasts the list.
import json { Json }
import ../describing/feature { Feature }
import ../planning/model { Model, Value, absent_at }

// A result belongs to the values that were entered, and not to a place in the list. So however the
// list changes, a tick never moves to a case that wasn't run. An input that doesn't apply has no
// setting.
pub data Setting { input: Int, text: Text, is_valid: Bool }
pub Setting is Json

// The settings are of just this row: the inputs that it sets, with the same thing entered for each,
// and the same word on whether that's valid.
pub spec fn are_settings_of(settings: [Setting], row: [Value], model: Model) -> Bool {
  entered = row.filter(value => value.is_set())
  settings.size == entered.size and every at, setting in settings {
    setting.input == model.factors[entered[at].input].id
      and setting.text == entered[at].text
      and setting.is_valid == entered[at].is_valid
  }
}

pub fn settings_of(row: [Value], model: Model) -> List<Setting> {
  claim if model.is_row(row) { are_settings_of(result, row, model) }

  row.filter(value => value.is_set()).map(value => {
    Setting { input: model.factors[value.input].id, text: value.text, is_valid: value.is_valid }
  })
}

// The same settings, with each number written in the step that its input has now.
pub fn in_steps_of(feature: Feature, settings: [Setting]) -> List<Setting> {
  settings.map(setting => {
    text = feature.input(setting.input)?.scale?.respelled(setting.text) else setting.text
    Setting { ..setting, text }
  })
}

// The row that has just these settings, if the model still has their values.
pub fn row_of(settings: [Setting], model: Model) -> List<Value>? {
  claim if result is some(row) { model.is_row(row) and are_settings_of(settings, row, model) }
  claim if result is none and model.has_distinct_ids() {
    every row: List<Value> {
      not (model.is_row(row) and are_settings_of(settings, row, model))
    }
  }

  var row = List<Value>(), used = 0
  for at, factor in model.factors {
    invariant row.size == at and used <= settings.size
    invariant every done in 0..at { model.offers(done, row[done]) }
    invariant are_settings_of(settings[..used], row, model)
    invariant every other: List<Value> {
      if model.has_distinct_ids()
          and model.is_row(other)
          and are_settings_of(settings, other, model) {
        used == other[..at].count(value => value.is_set())
      }
    }

    prove every other: List<Value> {
      if model.has_distinct_ids()
          and model.is_row(other)
          and are_settings_of(settings, other, model)
          and used == other[..at].count(value => value.is_set()) {
        is_next(settings.get(used), other[at], factor.id)
      }
    } by {
      next_setting(settings, other, model, at)
    }

    if settings.get(used) is some(setting) and setting.input == factor.id {
      row.push(try factor.values.first_where(value => {
        value.text == setting.text and value.is_valid == setting.is_valid
      }))

      used += 1
    } else if factor.only_when.is_empty() {
      return none
    } else {
      row.push(absent_at(at))
    }
  }

  if used == settings.size { row } else { none }
}

// The setting is for the input with this id exactly if the value is set, and then it's that value.
spec fn is_next(setting: Setting?, value: Value, id: Int) -> Bool {
  if value.is_set() {
    setting == Setting { input: id, text: value.text, is_valid: value.is_valid }
  } else {
    setting?.input != id
  }
}

proof fn next_setting(settings: [Setting], row: [Value], model: Model, at: Size) {
  require model.has_distinct_ids() and model.is_row(row) and are_settings_of(settings, row, model)
  require at < row.size
  claim is_next(
    settings.get(row[..at].count(value => value.is_set())),
    row[at],
    model.factors[at].id,
  )

  after = row[at + 1..].filter(value => value.is_set())
  prove every value in after { at < value.input < row.size }
}
