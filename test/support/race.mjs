// The flights that the scripts share.
const openLayout = "200.500_0_1020.200_1260.200_1020.500_1260.500_1020.800_1260.800_none"

// The address of a course whose lofts are all far to the east.
export const openCourse = (name = "Open") =>
  `/?course=${encodeURIComponent(name)}&layout=${openLayout}`

export async function release(tab) {
  await tab.tap(".start")
  await tab.waitFor(".racing")
}

export async function waitForFlight(tab) {
  while ((await tab.texts(".banner")).length > 0) await tab.wait(0.2)
}

// Flies straight for that many seconds, hard left for 2, and straight for 1.
export async function scatter(tab, seconds = 5) {
  await tab.wait(seconds)
  for (const code of ["ArrowLeft", "ArrowDown"]) await tab.key("keyDown", code)
  await tab.wait(2)
  for (const code of ["ArrowLeft", "ArrowDown"]) await tab.key("keyUp", code)
  await tab.wait(1)
}

export const advice = async tab => (await tab.texts(".advice"))[0]
