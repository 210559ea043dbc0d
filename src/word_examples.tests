// Real words for every entry of word_lists.stet. They're written out, so that a lost entry fails a
// test.

pub const negation_examples: Str = """
  न ना नच नाही नाहीत नाहीच होणारनाही नहीं नव्हते नव्हे नको नकोच नका नये नयेत नाय नाहिये नाहित नो नॉट
  नसताना नसल्याने नसणार नसेल नसून नसावा नसो नसोत नसशील
  मिळेना दिसेना मिळेनाच मिळेनात दिसेनासा दिसेनाशी होईना होईनाच होईनात होईनासे येईनाशी नकात नयेस
  विनापरवाना पाण्याविना चर्चेविनाच बिनाशर्त बिगरशेती परवानगीशिवाय चर्चेशिवायच
  नकार नकारघंटा नाकारली नामंजूर अमान्य इन्कार इन्कारानंतर खंडन खंडनानंतर फेटाळला
  अफवा खोटा खोटी खोटे खोटं रद्द
  """

pub const attribution_examples: Str = """
  म्हणाले म्हणतात म्हणणे म्हणे म्हटले सांगितले सांगतात सांगण्यावरून सर्वेक्षणानुसार मते मत
  दावा दावे दाव्याने आरोप आरोपानंतर माहिती वृत्त अहवाल अहवालात वक्तव्य वक्तव्यावर विधान प्रतिक्रिया
  इशारा अंदाज संशय टीका खुलासा स्पष्टीकरण कबुली ग्वाही आश्वासन घोषणा
  वृत्तावर विधानावर विधाने इशाऱ्यानंतर संशयावरून टीकेनंतर खुलाशानंतर
  म्हंटले गौप्यस्फोट भाकीत भाकिताने प्रतिपादन
  टीकास्त्र हल्लाबोल घणाघात घणाघातानंतर टोला टोल्यावर मागणी
  """

pub const saying_verb_examples: Str = "म्हणाले म्हणतात म्हणे सांगतात"

pub const hedge_examples: Str = "कथित कथितरीत्या तथाकथित सूत्र सूत्रांकडून"

pub const lookalike_examples: Str = """
  सेना शिवसेना शिंदेसेना उद्धवसेना युवासेना वायुसेना नौसेना विनायक विनायकराव नाच विनाश विनाशकारी
  """

pub const owner_examples: Str = "सरकारचा सरकारची सरकारचे सरकारचं सरकारच्या"

pub const agent_examples: Str = "सरकारने मंत्र्यांनी सरकारनं सरकारकडून"

pub const circumstance_examples: Str = """
  पुण्यात दिल्लीत सभेत मुंबईत नाशिकमध्ये निकालावर सरकारला बोलताना पत्रकारांशी युतीबाबत युतीबद्दल
  यावेळी ठामपणे
  """

pub const modifier_examples: Str = """
  मोठा मोठी मोठे मोठं नवा नवी नवे नवं खळबळजनक धक्कादायक जोरदार थेट स्पष्ट स्पष्टच सूचक
  असा अशी असे असं आज काल पुन्हा काय
  """
