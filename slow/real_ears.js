// Notes each time that the sound on its way to the speaker suddenly gets louder.
(() => {
  const connect = AudioNode.prototype.connect, ears = new Map()
  window.listener = { bells: [], wait: () => {} }

  function newEar(context) {
    const ear = context.createScriptProcessor(4096, 1, 1)
    let [before, last] = [0, 0]
    ear.onaudioprocess = event => {
      const peak = Math.max(...event.inputBuffer.getChannelData(0))
      if (peak > last + 0.05 && last <= before + 0.05) listener.bells.push(performance.now());
      [before, last] = [last, peak]
    }
    connect.call(ear, context.destination)
    return ear
  }

  AudioNode.prototype.connect = function (to) {
    if (to == this.context.destination) {
      if (!ears.has(this.context)) ears.set(this.context, newEar(this.context))
      connect.call(this, ears.get(this.context))
    }
    return connect.apply(this, arguments)
  }
})()
