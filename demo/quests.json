{
  "quests": [
    {"id": "arrival", "title": "한양 도착 (Arrival in Hanyang)", "gives": {"coin": 20}},
    {
      "id": "rat-cellar", "title": "곳간의 쥐 (Rats in the storehouse)", "after": ["arrival"],
      "gives": {"coin": 15}, "reputation": {"villagers": 5}
    },
    {"id": "herbs", "title": "산삼 캐기 (Digging ginseng)", "after": ["arrival"], "gives": {"ginseng": 2}},
    {
      "id": "sick-child", "title": "아픈 아이 (The sick child)", "after": ["herbs"],
      "spends": {"ginseng": 2}, "reputation": {"villagers": 20}
    },
    {
      "id": "herb-market", "title": "약령시 (The herb market)", "after": ["herbs"],
      "spends": {"ginseng": 2}, "gives": {"coin": 40}
    },
    {"id": "lost-seal", "title": "사라진 옥새 (The lost seal)", "after": ["arrival"], "gives": {"jade-seal": 1}},
    {
      "id": "seal-fate", "title": "옥새의 운명 (The seal's fate)", "after": ["lost-seal"],
      "spends": {"jade-seal": 1},
      "options": [
        {"id": "return", "reputation": {"court": 20}},
        {"id": "sell", "gives": {"coin": 60}, "reputation": {"court": -10}}
      ]
    },
    {
      "id": "join-guard", "title": "금군 입대 (Joining the royal guard)", "after": ["arrival"],
      "min_reputation": {"court": 10}, "excludes": ["join-rebels"],
      "reputation": {"court": 20, "rebels": -20}
    },
    {
      "id": "join-rebels", "title": "활빈당 가입 (Joining the rebels)", "after": ["arrival"],
      "min_reputation": {"villagers": 20},
      "reputation": {"court": -20, "rebels": 30}
    },
    {
      "id": "ferry", "title": "한강 나루 (The Han river ferry)", "after_any": ["join-guard", "join-rebels"],
      "spends": {"coin": 30}
    },
    {
      "id": "spy", "title": "붙잡힌 첩자 (The captured spy)", "after": ["ferry"],
      "options": [
        {"id": "spare", "reputation": {"rebels": 10}},
        {"id": "hand-over", "reputation": {"court": 10}}
      ]
    },
    {"id": "audience", "title": "어전 알현 (A royal audience)", "after": ["spy"], "min_reputation": {"court": 50}},
    {
      "id": "forged-decree", "title": "위조 교지 (The forged decree)", "after": ["spy"],
      "holds": {"jade-seal": 1}, "max_reputation": {"court": -20}
    },
    {"id": "siege", "title": "남한산성 (The siege)", "after": ["spy"]}
  ]
}
