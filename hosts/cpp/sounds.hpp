// Made-up sounds for the demo and the tests. Each gives a level from -1 to 1 at a time in seconds.
#pragma once

#include <cmath>
#include <numbers>

namespace sounds {

constexpr double tau = 2 * std::numbers::pi;

// Four syllables a second, at a pitch that wavers.
inline double talk(double time, double pitch) {
  double angle = tau * pitch * (time + 0.005 * std::sin(tau * 2 * time));
  double vowel = (std::sin(angle) + std::sin(3 * angle) + std::sin(4 * angle)) / 3;
  return vowel * std::abs(std::sin(tau * 2 * time));
}

inline double typing(double time, double keys_per_second) {
  double age = std::fmod(time, 1 / keys_per_second);
  return (std::sin(tau * 380 * age) + std::sin(tau * 2900 * age)) / 2 * std::exp(-age / 0.008);
}

inline double hum(double time) {
  return (2 * std::sin(tau * 50 * time) + std::sin(tau * 150 * time)) / 3;
}

}  // namespace sounds
