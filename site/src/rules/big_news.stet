// The days in the twin's life that a card can be sent for.
import json { Json }
import ./life { Entry, Event }

pub type NewsKind = illness | loss | hard_times | joy

pub table BigNews | kind: NewsKind {
  pneumonia       | :illness
  heart           | :illness
  broken_hip      | :illness
  mom_dies        | :loss
  dog_dies        | :loss
  widowed         | :loss
  funerals        | :loss
  flood           | :hard_times
  bank_fails      | :hard_times
  wedding         | :joy
  first_child     | :joy
  second_child    | :joy
  grandchild      | :joy
  first_boat      | :joy
  harbor_master   | :joy
}

pub NewsKind is Json
pub BigNews is Json

pub data BigDay { key news: BigNews, day: Int }

// The diagnosis and Mom's death are told as part of the questions that they raise.
pub fn big_news_in(event: Event) -> BigNews? {
  match event {
    :asked(:operation, _) => :heart
    :asked(:house, _) => :mom_dies
    :settled(:marriage, outcome) if outcome.is_yes => :wedding
    :happened(:pneumonia) => :pneumonia
    :happened(:broken_hip) => :broken_hip
    :happened(:dog_dies) => :dog_dies
    :happened(:widowed) => :widowed
    :happened(:funerals) => :funerals
    :happened(:flooded_flat) => :flood
    :happened(:bank_fails) => :bank_fails
    :happened(:first_child) => :first_child
    :happened(:second_child) => :second_child
    :happened(:grandchild) => :grandchild
    :happened(:first_boat) => :first_boat
    :happened(:harbor_master) => :harbor_master
    else => none
  }
}

pub fn big_days(entries: [Entry]) -> List<BigDay> {
  claim every it in result {
    any entry in entries { big_news_in(entry.event) == it.news and entry.day == it.day }
  }

  claim every entry in entries {
    if big_news_in(entry.event) is some(news) { result.has(BigDay { news, day: entry.day }) }
  }

  entries.filter_map(entry => BigDay { news: try big_news_in(entry.event), day: entry.day })
}
