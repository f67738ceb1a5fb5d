// Has the browser speak a question, for someone who finds reading hard.
import browser
import icons { Icon }
import widgets/toasts

pub view ReadAloudButton(text: Str) {
  <button type="button" class="ghost end read-aloud" on.click={speak(text)}>
    <Icon name={icons.volume_2}/>
    "Read aloud"
  </button>
}

// Only a voice on the device is used, since any other would send the question to its maker.
fn speak(text: Str) {
  speaker = window.speech_synthesis
  voice = speaker.get_voices().first_where(it => it.local_service and it.lang.starts_with("en"))
    else return toasts.show("This device has no voice ready. Try again in a moment.")

  speech = SpeechSynthesisUtterance(text)
  speech.voice = voice
  speaker.cancel()
  speaker.speak(speech)
}
