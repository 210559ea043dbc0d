{
  "displays": {
    "ticker": {
      "space": 4,
      "hyphen": 5,
      "glyphs": {
        "ँ ं ़ ु ू ृ ॄ ॅ े ै ्": 0,
        "ा ि ी ॉ ो ौ ः . , : ; ! ' ‘ ’ ।": 4,
        "र ऱ ( ) \" “ ” /": 7,
        "ग ट ठ ड ढ त द न प व ष ह इ ई उ ए ऐ ऽ ?": 9,
        "० १ २ ३ ४ ५ ६ ७ ८ ९ 0 1 2 3 4 5 6 7 8 9 ₹ –": 9,
        "घ ङ च छ ज थ ध ब भ म य स ऊ": 10,
        "क ख झ ञ ण फ ल ळ श अ ऋ ॲ % — …": 12,
        "आ ऑ ओ औ": 16,
        "\u00a0": 4,
        "\u200b": 0,
        "र्": 0,
        "ऱ् ग् त् न् प् व् ष्": 5,
        "च् ज् थ् ध् ब् भ् म् य् स्": 6,
        "क् ख् ण् ल् ळ् श्": 9,
        "त्र प्र ग्र द्र ट्र ड्र द्ध द्य द्व ट्ट": 9,
        "क्ष ज्ञ श्र क्र त्त ह्य": 12
      }
    },
    "phone": {
      "space": 1,
      "hyphen": 1,
      "glyphs": {
        "ँ ं ़ ु ू ृ ॄ ॅ े ै ्": 0,
        "ा ि ी ॉ ो ौ ः . , : ; ! ' ‘ ’ ।": 1
      },
      "other": 2
    }
  },
  "abbreviations": {
    "महानगरपालिका": "मनपा",
    "महानगरपालिकेचा": "मनपाचा",
    "महानगरपालिकेची": "मनपाची",
    "महानगरपालिकेच्या": "मनपाच्या",
    "जिल्हा परिषद": "जि.प.",
    "भारतीय जनता पक्ष": "भाजप",
    "महाराष्ट्र नवनिर्माण सेना": "मनसे",
    "महाविकास आघाडी": "मविआ",
    "किलोमीटर": "किमी",
    "मिलिमीटर": "मिमी",
    "रुपये": "रु.",
    "डॉक्टर": "डॉ."
  },
  "essential": ["संभाव्य", "संशयित", "शक्यता"],
  "endings": ["चा", "ची", "चे", "च्या", "ला", "ना", "ने", "नी", "त", "तील", "वर",
              "कडे", "कडून", "मध्ये", "साठी", "पर्यंत"],
  "stems": {
    "महानगरपालिके": {"short": "मनपा"},
    "जिल्हा परिषदे": {"short": "जि.प."},
    "भारतीय जनता पक्षा": {"short": "भाजप", "swap": {"त": "मध्ये", "तील": "मधील"}},
    "महाराष्ट्र नवनिर्माण सेने": {"short": "मनसे"},
    "महाविकास आघाडी": {"short": "मविआ"},
    "किलोमीटर": {"short": "किमी"},
    "रुपयां": {"short": "रु.", "never": ["त", "तील"]}
  },
  "essential_stems": ["संशयिता", "संशयितां", "शक्यते"]
}
