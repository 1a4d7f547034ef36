#!/usr/bin/env node
// Prints long jobs to PDF in Chromium, and reads the sheets back. A page test has the print styles
// but no page breaks, and a break can push one column's marks away from their partners.
import assert from 'node:assert/strict'
import { spawn, spawnSync } from 'node:child_process'
import { once } from 'node:events'
import fs from 'node:fs'
import http from 'node:http'
import os from 'node:os'
import path from 'node:path'
import zlib from 'node:zlib'

const { SITE, SKIP_FILE, CHROME, CHROME_PATH } = process.env
const papers = { A4: [8.27, 11.69], Letter: [8.5, 11] }

// Each operation has a tool and a length of its own, by which it's found on the sheets.
function longJob(programCount, axisCount) {
  const programs = Array.from({ length: programCount }, () => ({ steps: [] }))
  let id = 0
  for (let round = 0; round < 12; round++) {
    programs.forEach(({ steps }, p) => {
      for (let n = (round * (p + 1) + p) % 3; n > 0; n--) {
        const [name, tool, rpm] = [`Operation ${++id}`, `T${id}`, id % 17 ? 1000 : 2000]
        steps.push({ id, action: { run: { name, tool, length: 500 + id, feed: 5, rpm } } })
      }
      if (p < 2 || round % 3 == 2) steps.push({ id: ++id, action: { wait: 900 + round } })
    })
  }

  return { programs, axes: Array.from({ length: axisCount }, (_, n) => ({ id: n + 1, name: `Z${n}` })) }
}

// Each run of text in one of Chromium's PDFs, with its sheet and where it starts, in points.
function textsIn(pdf) {
  const objects = new Map([...pdf.matchAll(/(\d+) 0 obj(.*?)endobj/gs)].map(m => [m[1], m[2]]))
  const stream = (object, key) => {
    const body = objects.get(object.match(`/${key} (\\d+)`)[1]).match(/stream\n(.*)\nendstream/s)[1]
    return zlib.inflateSync(Buffer.from(body, 'latin1')).toString('latin1')
  }
  const lettersOf = font => {
    const letters = new Map()
    const table = stream(font, 'ToUnicode').split('endcodespacerange')[1]
    for (const [, first, last = first, code] of table.matchAll(/^<(\w+)> (?:<(\w+)> )?<(\w{4})/gm)) {
      const [from, to, start] = [first, last, code].map(hex => parseInt(hex, 16))
      for (let n = from; n <= to; n++) letters.set(n, String.fromCharCode(start + n - from))
    }
    return letters
  }

  const texts = []
  const sheets = [...objects.values()].filter(object => /\/Type \/Page\b/.test(object))
  for (const [sheet, object] of sheets.entries()) {
    const fonts = new Map([...object.matchAll(/(\/F\d+) (\d+) 0 R/g)].map(m => [m[1], lettersOf(objects.get(m[2]))]))
    const frames = [[1, 1, 0, 0]]
    let letters
    for (const line of stream(object, 'Contents').split('\n')) {
      const words = line.split(' '), command = words.at(-1)
      const [wide, , , tall, right, up] = words.map(Number), [sx, sy, x, y] = frames.at(-1)
      if (command == 'q') frames.push(frames.at(-1))
      if (command == 'Q') frames.pop()
      if (command == 'cm') frames[frames.length - 1] = [sx * wide, sy * tall, x + sx * right, y + sy * up]
      if (command == 'Tf') letters = fonts.get(words[0])
      if (command == 'Tm') texts.push({ sheet, x: x + sx * right, y: y + sy * up, text: '' })
      for (const glyph of line.match(/<(\w+)> Tj/)?.[1].match(/..../g) ?? []) {
        texts.at(-1).text += letters.get(parseInt(glyph, 16))
      }
    }
  }

  return texts
}

// `shown` is what the screen has of the chain and the checks.
function check(job, shown, texts, width) {
  const found = text => texts.filter(it => it.text == text && it.x > 20 && it.x < width - 30)
  const actions = job.programs.flatMap(program => program.steps.map(step => step.action))
  for (const { run, wait } of actions) {
    if (run) {
      for (const text of [run.tool, `${run.length}`]) assert.equal(found(text).length, 1, `${text} is missing`)
    } else {
      const marks = found(`${wait}`)
      assert.equal(marks.length, actions.filter(it => it.wait == wait).length, `an M${wait} is missing`)
      assert(marks.every(it => it.sheet == marks[0].sheet && Math.abs(it.y - marks[0].y) < 1), `M${wait} isn't level`)
      assert(found(`M${wait}`).length > 0, `M${wait} isn't on the chart`)
    }
  }

  assert.equal(found('›').length, shown.links - 1, 'the chain is cut short')
  assert.equal(found('Main spindle clash').length, shown.clashes, 'a check is missing')
}

const program = [CHROME_PATH, CHROME, 'chromium', 'google-chrome'].find(it => it && spawnSync(it, ['--version']).status == 0)
if (!program) {
  fs.writeFileSync(SKIP_FILE, 'There is no Chromium.')
  process.exit(0)
}

const types = { '.html': 'text/html', '.js': 'text/javascript', '.css': 'text/css', '.wasm': 'application/wasm' }
const server = http.createServer((request, reply) => {
  const file = path.join(SITE, request.url == '/' ? 'index.html' : request.url.split('?')[0])
  fs.readFile(file, (error, body) => reply.writeHead(error ? 404 : 200, { 'content-type': types[path.extname(file)] ?? '' }).end(body))
}).listen(0, '127.0.0.1')

const profile = fs.mkdtempSync(path.join(os.tmpdir(), 'print-'))
const chromium = spawn(program, ['--headless', '--no-sandbox', '--remote-debugging-pipe', `--user-data-dir=${profile}`], {
  stdio: ['ignore', 'ignore', 'ignore', 'pipe', 'pipe'],
  timeout: 300_000,
})

const waiting = []
let unread = '', sessionId
chromium.stdio[4].on('data', data => {
  const messages = (unread + data).split('\0')
  unread = messages.pop()
  for (const message of messages.map(it => JSON.parse(it))) waiting[message.id]?.(message)
})

async function send(method, params) {
  const { result, error } = await new Promise(resolve => {
    chromium.stdio[3].write(`${JSON.stringify({ id: waiting.push(resolve) - 1, method, params, sessionId })}\0`)
  })
  assert(!error, `${method}: ${error?.message}`)
  return result
}

const evaluate = async expression => (await send('Runtime.evaluate', { expression })).result.value
const count = selector => evaluate(`document.querySelectorAll('${selector}').length`)

async function open(job) {
  const source = `localStorage.job = ${JSON.stringify(JSON.stringify(job))}`
  await send('Page.addScriptToEvaluateOnNewDocument', { source })
  await send('Page.navigate', { url: `http://127.0.0.1:${server.address().port}/` })
  while (await count('.column') != job.programs.length) await new Promise(resolve => setTimeout(resolve, 100))
}

const exited = once(chromium, 'exit')
async function printAll() {
  const { targetId } = await send('Target.createTarget', { url: 'about:blank' })
  sessionId = (await send('Target.attachToTarget', { targetId, flatten: true })).sessionId
  await send('Page.enable')
  let shift = 0
  for (const job of [longJob(2, 8), longJob(3, 0), longJob(4, 1)]) {
    await open(job)
    const clashes = await evaluate(`document.body.innerText.split('Main spindle clash').length - 1`)
    const shown = { links: await count('.chain li'), clashes }
    for (const [paper, [paperWidth, paperHeight]] of Object.entries(papers)) {
      for (const landscape of [false, false, true, true, true, true]) {
        // Moving the columns down a little each time puts the breaks in other places.
        await evaluate(`document.querySelector('.board').style.marginTop = '${shift += 7}px'`)
        const { data } = await send('Page.printToPDF', { paperWidth, paperHeight, landscape })
        console.log(`${job.programs.length} programs on ${paper}, in ${landscape ? 'landscape' : 'portrait'}`)
        check(job, shown, textsIn(atob(data)), 72 * (landscape ? paperHeight : paperWidth))
      }
    }
  }
}

try {
  await Promise.race([printAll(), exited.then(() => assert.fail('Chromium has stopped'))])
} finally {
  chromium.kill()
  await exited
  server.close()
  fs.rmSync(profile, { recursive: true, force: true, maxRetries: 5 })
}
