// The Marathi words that the server looks for by itself.
//
// To add one, put it in its list here, and a real example of it in word_examples.tests. Type each
// vowel sign as one character, and the eyelash र as ऱ्. In an entry, * stands for any letters before
// or after it, since Marathi joins endings to its words. Every entry also matches with च, ही, सुद्धा
// or देखील after it.

// U+0947 is the vowel sign of मिळेना.
pub const negations: Str = """
  न ना *नाही* *नाहि* नहीं नव्ह* नको* नका नकात नये नयेत नयेस नाय नो नॉट
  नसत* नसल* नसण* नसे* नसू* नसा* नसो* नसशील
  *\u{0947}ना *\u{0947}नात *\u{0947}नास* *\u{0947}नाश* *ईना *ईनात *ईनास* *ईनाश*
  विना* बिना* बिगर*
  नकार* नाकार* नामंजूर अमान्य इन्कार* खंडन* फेटाळ*
  अफवा खोटा खोटी खोटे खोटं रद्द
  """

// Common names and words that only look like negations.
pub const lookalikes: Str = """
  सेना शिवसेना शिंदेसेना उद्धवसेना युवासेना वायुसेना नौसेना विनायक* नाच विनाश विनाशकारी
  """

// These mean "without", even on such a name.
pub const negative_endings: Str = "*विना *शिवाय*"

// Each of these has a source, as in पोलिसांचा दावा.
pub const attributions: Str = """
  म्हणाल* म्हणत* म्हणण* म्हणे म्हटल* म्हंटल* सांगितल* सांगत* सांगण* *नुसार मते मत
  दावा दावे दाव्या* आरोप आरोपा* माहिती* वृत्त वृत्ता* अहवाल* वक्तव्य* विधान विधाना* विधाने
  प्रतिक्रिय* इशार* इशाऱ्या* अंदाज* संशय संशया* टीका टीके* खुलास* खुलाश* स्पष्टीकरण* कबुली*
  ग्वाही* आश्वासन* घोषण* गौप्यस्फोट* भाकीत भाकित* प्रतिपादन*
  टीकास्त्र* हल्लाबोल* घणाघात घणाघाता* टोला टोल्या* मागणी*
  """

// The attributions whose source has no ending, so that any word near one could be the name.
pub const saying_verbs: Str = "म्हणाल* म्हणत* म्हणे सांगत*"

// These name no source, or are the source.
pub const hedges: Str = "कथित* तथाकथित सूत्र*"

// The endings of whoever claims something, as in पोलिसांचा दावा or पोलिसांनी सांगितले.
pub const owner_endings: Str = "*चा *ची *चे *चं *च्या"
pub const agent_endings: Str = "*ने *नी *नं *कडून"

// The endings of where, when or how it's said, or to or about whom, as in पवार पुण्यात म्हणाले. Some
// names end this way too, such as थोरात. U+093E is the vowel sign of पुण्यात.
pub const circumstance_endings: Str = """
  *\u{093e}त *\u{0940}त *\u{0947}त *ईत *मध्ये *वर *ला *ना *शी *बाबत *बद्दल *वेळी *पणे
  """

// These stand between a source and its attribution, and are never the source. गंभीर isn't here,
// since it's also a name.
pub const modifiers: Str = """
  मोठा मोठी मोठे मोठं नवा नवी नवे नवं खळबळजनक धक्कादायक जोरदार थेट स्पष्ट सूचक
  असा अशी असे असं आज काल पुन्हा काय
  """

// One of these follows a name, and takes its ending, as in पवार यांचा दावा.
pub const honorifics: Str = "यां* ह्यां*"
