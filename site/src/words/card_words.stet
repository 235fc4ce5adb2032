// What's said about big news, and about the cards that are sent for it.
import ../rules/big_news { BigNews }
import ./cast { Cast }

// This is how it reads in the middle of a sentence.
pub fn news_name(news: BigNews, cast: Cast) -> Text {
  match news {
    :pneumonia => "the pneumonia"
    :heart => "the heart diagnosis"
    :broken_hip => "the broken hip"
    :mom_dies => "Mom’s death"
    :dog_dies => "{cast.dog}’s death"
    :widowed => "{cast.partner}’s death"
    :funerals => "the three funerals"
    :flood => "the flood"
    :bank_fails => "the bank’s failure"
    :wedding => "the wedding"
    :first_child => "{cast.child}’s birth"
    :second_child => "{cast.second_child}’s birth"
    :grandchild => "the grandchild’s birth"
    :first_boat => "the first boat"
    :harbor_master => "becoming harbor master"
  }
}

pub fn news_title(news: BigNews, cast: Cast) -> Text {
  name = news_name(news, cast)
  name[..1].upper_ascii() + name[1..]
}
